// The game in hand, and the moves that the page's controls make in it.
import storage

import ./board { Square }
import ./cues { Cue, for_roll }
import ./game { Game, Refusal }
import ./house/house { HouseGame }
import ./house/replay { Replay }
import ./lane { Lane, RackNumber, Roll }
import ./layout { Arrow, arrow_for }
import ./marks { Mark }
import ./pictures { Puzzle }
import ./pointer
import ./pointing
import ./points { scored }
import ./progress { Progress }
import ./show
import ./words

live saved =
  storage.slot("bowling-behind-the-curtain", Progress(), on.outside_change: clear_stage())

pub live progress = @saved.value
pub live puzzle = @progress.current
pub live game = @progress.game(@puzzle)
pub live ending = @progress.ending(@puzzle)
pub live is_practice = @progress.is_practice(@puzzle)
pub live side = @game.lane.side
pub live can_guess = @game.marks.has(:pin)

// The house is given a picture, and so has no game of it until the player's is over.
live house_game =
  @ending.map(ending => HouseGame(ending.picture.new_game(), ending.picture.is_mirrored))

// How many of the house's moves have been shown, while the player is watching its game.
var house_step: Int? = none

pub live replay: Replay? = if @house_step is some(step) and @house_game is some(house) {
  Replay { house, step }
} else {
  none
}

pub live is_watching = @replay is not none

// The game that's on the stage. Moves are only ever made in the player's own.
pub live staged = if @replay is some(replay) { replay.game() } else { @game }

// The page shows a roll or a reset only once it's been acted out.
pub live seen_rolls: List<Roll> =
  @staged.lane.rolls[..max(@staged.lane.rolls.size - show.unseen_rolls, 0)]

pub live seen_rack: RackNumber = max(@staged.lane.rack - show.unseen_resets, 1)

// The house makes its marks once its ball is out, and only then can the curtain rise.
pub live seen_marks = if @replay is some(replay) and show.unseen_rolls > 0 {
  replay.before().marks
} else {
  @staged.marks
}

pub live seen_ending = if @replay is some(replay)
    and (not replay.is_at_the_end() or (show.is_in_suspense and show.cue is not :raising)) {
  none
} else {
  @ending
}

// Results, points and pictures wait for the player's curtain.
var before_last_move = Progress()

pub live seen_progress = if show.is_in_suspense and not @is_watching {
  @before_last_move
} else {
  @progress
}

pub live final_score: Text? = if @replay is some(replay) {
  if replay.is_at_the_end() { words.house_score(replay.house) } else { none }
} else if not @is_practice and scored(@game) is some(points) and @house_game is some(house) {
  words.final_score(points, house)
} else {
  none
}

var remark: Text? = none

pub live notice = if pointing.offered is some(arrow) {
  words.tap_again(arrow.line, @side)
} else if @replay is some(replay) {
  words.house_move(replay)
} else {
  @remark else words.between_moves(@game, @ending)
}

// The positions of the rolls that have been picked out, and of one that's only being pointed at.
pub var spotlit: List<Int> = []
var previewed: Int? = none

pub live featured: List<Int> = if @previewed is some(index) { [index] } else { @spotlit }

pub fn toggle_spotlight(rolls: [Int]) {
  @spotlit = if @spotlit == rolls { [] } else { rolls }
}

pub fn preview(roll: Int?) { @previewed = roll }

// Tells the player what a move came to.
fn present(take remark: Text?, cues: List<Cue> = [], spotlit: List<Int> = []) {
  show.perform(cues)
  @remark = remark
  pointing.withdraw_offer()
  @spotlit = spotlit
  @previewed = none
}

// Goes back to the player's own game, as it stands. That may not be the one that an aim or a drag
// was meant for. The keys' cursor can stay, since it only says where the next key will act.
pub fn clear_stage(take remark: Text? = none) {
  pointer.cancel()
  @house_step = none
  present(remark)
}

pub fn open(puzzle: Puzzle) {
  before = copy @progress
  @saved.change(it => it.open(puzzle))
  if not @is_watching or @progress != before { clear_stage() }
}

fn new_creature() -> Puzzle { :creature(u32(Random.below(1_000_000_000))) }

pub fn open_new_creature() { open(new_creature()) }

// A tab that's behind may remember a creature that has been replaced, which would be scored again.
pub fn open_lane() {
  @saved.read_again()
  open(@progress.creature() else new_creature())
}

pub fn start_over() {
  shown = @puzzle
  @saved.change(it => it.start_over(shown))
  clear_stage()
}

// A tab that was frozen may have missed another's saves. Its next move then only brings it up to
// date, so that nothing is spent on a game that the player hasn't seen.
fn catch_up() {
  shown = copy @progress
  @saved.read_again()
  if @progress != shown { fail Refusal.out_of_date }
}

fn play<R: Owned>(puzzle: Puzzle, move: pure fn(edit Game) -> R fails Refusal) -> R fails Refusal {
  catch_up()
  @before_last_move = @progress
  @saved.change(it => it.play(puzzle, move))
}

pub fn roll(arrow: Arrow) {
  // Another ball after one that's still rolling would replace its count with a 0.
  if show.cue is :rolling(rolling, _) and rolling.line == arrow.line { return }
  play(@puzzle, game => game.roll(arrow.line)) catch reason {
    cues = if reason == :already_swept { for_roll(arrow, :returned, 0) } else { [] }
    return present(words.refusal(reason), cues)
  }

  count = @game.lane.rolls[@game.lane.rolls.size - 1].count
  present(words.after_roll(@game), for_roll(arrow, :paid, count))
}

pub fn reset() {
  play(@puzzle, game => game.reset()) catch reason { return present(words.refusal(reason)) }

  present(words.after_reset, [:resetting])
}

// Returns false if the tab was behind.
pub fn mark(square: Square, mark: Mark) -> Bool {
  play(@puzzle, game => game.mark(square, mark)) catch reason {
    present(words.refusal(reason))
    return false
  }

  true
}

pub fn set_mirroring(is_on: Bool) {
  catch_up() catch reason { return present(words.refusal(reason)) }
  @saved.change(it => it.set_mirroring(is_on))
}

pub fn take_hint() {
  hint = play(@puzzle, game => game.take_hint()) catch reason {
    return present(words.refusal(reason))
  }

  present(words.hint(hint), spotlit: hint.reasons)
}

pub fn guess() {
  before = copy @game.lane
  verdict = play(@puzzle, game => game.guess()) catch reason {
    return present(words.refusal(reason))
  }

  match verdict {
    :right => present(none, [:raising, :cheering])
    :breaks_count(index) => present(words.broken_count(@game, index), spotlit: [index])
    :fits_but_wrong => present_free_rolls(before)
  }
}

fn present_free_rolls(before: Lane) {
  free_rolls = @game.lane.rolls[before.rolls.size..]
  was_reset = @game.lane.rack != before.rack
  var cues: List<Cue> = if was_reset { [:resetting] } else { [] }
  for roll in free_rolls {
    cues.append(for_roll(arrow_for(roll.line, @side), :free, roll.count))
  }

  present(words.near_miss(free_rolls, @side, was_reset), cues, [@game.lane.rolls.size - 1])
}

pub fn concede(puzzle: Puzzle) {
  play(puzzle, game => game.concede()) catch reason { return present(words.refusal(reason)) }
  present(none, if puzzle == @puzzle { [:raising] } else { [] })
}

// Shows the house's game after this many of its moves. A step forward is acted out.
pub fn watch(step: Int) {
  catch_up() catch reason { return clear_stage(words.refusal(reason)) }
  is_forward = @house_step == step - 1
  @house_step = step
  present(none, if is_forward and @replay is some(replay) { replay.cues() } else { [] })
}
