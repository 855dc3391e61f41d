// The game in hand, and the moves that the page's controls make in it.
import storage

import ./board { Square }
import ./cues { Cue, for_roll }
import ./game { Game, Refusal }
import ./lane { Lane }
import ./layout { Arrow, arrow_for }
import ./marks { Mark }
import ./notice
import ./pictures { Puzzle }
import ./pointer
import ./progress { Progress }
import ./show
import ./spotlight
import ./watching
import ./words

live saved =
  storage.slot("bowling-behind-the-curtain", Progress(), on.outside_change: clear_stage())

pub live progress = @saved.value
pub live puzzle = @progress.current
pub live game = @progress.game(@puzzle)
pub live ending = @progress.ending(@puzzle)
pub live is_practice = @progress.is_practice(@puzzle)
pub live side = @game.lane.side
pub live can_guess = @game.marks.has(:pin)

// The page goes on showing this while a move is acted out.
pub var before_last_move = Progress()

// Tells the player what a move came to.
fn present(take remark: Text?, cues: List<Cue> = [], spotlit: List<Int> = []) {
  show.perform(cues)
  notice.say(remark)
  spotlight.move_to(spotlit)
}

// Goes back to the player's own game, as it stands. That may not be the one that an aim or a drag
// was meant for. The keys' cursor can stay, since it only says where the next key will act.
pub fn clear_stage(take remark: Text? = none) {
  pointer.cancel()
  watching.stop()
  present(remark)
}

pub fn open(puzzle: Puzzle) {
  before = copy @progress
  @saved.change(it => it.open(puzzle))
  if not watching.is_on or @progress != before { clear_stage() }
}

fn new_creature() -> Puzzle { :creature(u32(Random.below(1_000_000_000))) }

pub fn open_new_creature() { open(new_creature()) }

// A tab that's behind may remember a creature that has been replaced, which would be scored again.
pub fn open_lane() {
  @saved.read_again()
  open(@progress.creature() else new_creature())
}

pub fn start_over() {
  shown = @puzzle
  @saved.change(it => it.start_over(shown))
  clear_stage()
}

// A tab that was frozen may have missed another's saves. Its next move then only brings it up to
// date, so that nothing is spent on a game that the player hasn't seen.
fn catch_up() {
  @before_last_move = @progress
  @saved.read_again()
  if @progress != @before_last_move { fail Refusal.out_of_date }
}

fn play<R: Owned>(puzzle: Puzzle, move: pure fn(edit Game) -> R fails Refusal) -> R fails Refusal {
  catch_up()
  @saved.change(it => it.play(puzzle, move))
}

pub fn roll(arrow: Arrow) {
  // Another ball after one that's still rolling would replace its count with a 0.
  if show.cue is :rolling(rolling, _) and rolling.line == arrow.line { return }
  play(@puzzle, game => game.roll(arrow.line)) catch reason {
    cues = if reason == :already_swept { for_roll(arrow, :returned, 0) } else { [] }
    return present(words.refusal(reason), cues)
  }

  count = @game.lane.rolls[@game.lane.rolls.size - 1].count
  present(words.after_roll(@game), for_roll(arrow, :paid, count))
}

pub fn reset() {
  play(@puzzle, game => game.reset()) catch reason { return present(words.refusal(reason)) }

  present(words.after_reset, [:resetting])
}

// Returns false if the tab was behind.
pub fn mark(square: Square, mark: Mark) -> Bool {
  play(@puzzle, game => game.mark(square, mark)) catch reason {
    present(words.refusal(reason))
    return false
  }

  true
}

pub fn set_mirroring(is_on: Bool) {
  catch_up() catch reason { return present(words.refusal(reason)) }
  @saved.change(it => it.set_mirroring(is_on))
}

pub fn take_hint() {
  hint = play(@puzzle, game => game.take_hint()) catch reason {
    return present(words.refusal(reason))
  }

  present(words.hint(hint), spotlit: hint.reasons)
}

pub fn guess() {
  before = copy @game.lane
  verdict = play(@puzzle, game => game.guess()) catch reason {
    return present(words.refusal(reason))
  }

  match verdict {
    :right => present(none, [:raising, :cheering])
    :breaks_count(index) => present(words.broken_count(@game, index), spotlit: [index])
    :fits_but_wrong => present_free_rolls(before)
  }
}

fn present_free_rolls(before: Lane) {
  free_rolls = @game.lane.rolls[before.rolls.size..]
  was_reset = @game.lane.rack != before.rack
  var cues: List<Cue> = if was_reset { [:resetting] } else { [] }
  for roll in free_rolls {
    cues.append(for_roll(arrow_for(roll.line, @side), :free, roll.count))
  }

  present(words.near_miss(free_rolls, @side, was_reset), cues, [@game.lane.rolls.size - 1])
}

pub fn concede(puzzle: Puzzle) {
  play(puzzle, game => game.concede()) catch reason { return present(words.refusal(reason)) }
  present(none, if puzzle == @puzzle { [:raising] } else { [] })
}

// Shows the house's game after this many of its moves. A step forward is acted out.
pub fn watch(step: Int) {
  catch_up() catch reason { return clear_stage(words.refusal(reason)) }
  present(none, watching.go_to(step))
}
