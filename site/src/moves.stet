// What the page's controls do. Each move is made in the saved games, and then presented.
import ./board { Square }
import ./cues { Cue, for_roll }
import ./game { Refusal }
import ./lane { Lane }
import ./layout { Arrow, arrow_for }
import ./marks { Mark }
import ./notice
import ./pictures { Puzzle }
import ./pointer
import ./session
import ./show
import ./spotlight
import ./watching
import ./words

// Tells the player what a move came to.
fn present(take remark: Text?, cues: List<Cue> = [], spotlit: List<Int> = []) {
  show.perform(cues)
  notice.say(remark)
  spotlight.move_to(spotlit)
}

// Makes a move, unless the tab is behind or the rules refuse it. Then it says why, and returns
// false.
fn attempt(move: fn() fails Refusal) -> ignorable Bool {
  {
    session.catch_up()
    move()
  } catch reason {
    present(words.refusal(reason))
    return false
  }

  true
}

pub fn roll(arrow: Arrow) {
  // Another ball after one that's still rolling would replace its count with a 0.
  if show.cue is :rolling(rolling, _) and rolling.line == arrow.line { return }
  attempt(() => {
    // A ball that's handed back is still seen to roll.
    session.play(session.puzzle, game => game.roll(arrow.line)) catch :already_swept {
      return present(words.refusal(:already_swept), for_roll(arrow, :returned, 0))
    }

    rolls = session.game.lane.rolls
    present(words.after_roll(session.game), for_roll(arrow, :paid, rolls[rolls.size - 1].count))
  })
}

pub fn reset() {
  attempt(() => {
    session.play(session.puzzle, game => game.reset())
    present(words.after_reset, [:resetting])
  })
}

// Returns false if the tab was behind.
pub fn mark(square: Square, mark: Mark) -> Bool {
  puzzle = session.puzzle
  attempt(() => session.change(it => it.mark(puzzle, square, mark)))
}

pub fn set_mirroring(is_on: Bool) { attempt(() => session.change(it => it.set_mirroring(is_on))) }

pub fn take_hint() {
  attempt(() => {
    hint = session.play(session.puzzle, game => game.take_hint())
    present(words.hint(hint), spotlit: hint.reasons)
  })
}

pub fn guess() {
  before = copy session.game.lane
  attempt(() => match session.play(session.puzzle, game => game.guess()) {
    :right => present(none, [:raising, :cheering])
    :breaks_count(index) => present(words.broken_count(session.game, index), spotlit: [index])
    :fits_but_wrong => present_free_rolls(before)
  })
}

fn present_free_rolls(before: Lane) {
  free_rolls = session.game.lane.rolls[before.rolls.size..]
  was_reset = session.game.lane.rack != before.rack
  var cues: List<Cue> = if was_reset { [:resetting] } else { [] }
  for roll in free_rolls {
    cues.append(for_roll(arrow_for(roll.line, session.side), :free, roll.count))
  }

  present(words.near_miss(free_rolls, session.side, was_reset), cues, [
    session.game.lane.rolls.size - 1,
  ])
}

pub fn concede(puzzle: Puzzle) {
  attempt(() => {
    session.play(puzzle, game => game.concede())
    present(none, if puzzle == session.puzzle { [:raising] } else { [] })
  })
}

// Shows the house's game after this many of its moves.
pub fn watch(step: Int) { attempt(() => present(none, watching.go_to(step))) }

// Goes back to the player's own game, as it stands. That may not be the one that an aim or a drag
// was meant for. The keys' cursor can stay, since it only says where the next key will act.
pub fn clear_stage() {
  pointer.cancel()
  watching.stop()
  present(none)
}

// Pressing the puzzle that's already in hand doesn't end the watching.
pub fn open(puzzle: Puzzle) {
  before = copy session.progress
  session.change(it => it.open(puzzle))
  if not watching.is_on or session.progress != before { clear_stage() }
}

fn new_creature() -> Puzzle { :creature(u32(Random.below(1_000_000_000))) }

pub fn open_new_creature() { open(new_creature()) }

// A tab that's behind may remember a creature that has been replaced, which would be scored again.
pub fn open_lane() {
  session.read_again()
  open(session.progress.creature() else new_creature())
}

pub fn start_over() {
  shown = session.puzzle
  session.change(it => it.start_over(shown))
  clear_stage()
}
