// The game in hand, and the moves that the page's controls make in it.
import ./board { Square }
import ./cues { Cue, for_roll }
import ./lane { Lane, RackNumber, Roll }
import ./layout { Arrow, arrow_for }
import ./marks { Mark }
import ./pictures { Puzzle }
import ./show
import ./words

pub var puzzle = Puzzle.frame(1)
pub var game = Puzzle.frame(1).picture().new_game()
pub var notice: Text = words.welcome

// The positions of the rolls that have been picked out, and of one that's only being pointed at.
pub var spotlit: List<Int> = []
var previewed: Int? = none

pub live featured: List<Int> = if @previewed is some(index) { [index] } else { @spotlit }
pub live picture = @puzzle.picture()
pub live side = @game.lane.side

// The page shows a roll or a reset only once it's been acted out.
pub live seen_rolls: List<Roll> = @game.lane.rolls[..@game.lane.rolls.size - show.unseen_rolls]
pub live seen_rack: RackNumber = @game.lane.rack - show.unseen_resets

pub fn say(text: Str) { @notice = text }

pub fn toggle_spotlight(rolls: [Int]) {
  @spotlit = if @spotlit == rolls { [] } else { rolls }
}

pub fn preview(roll: Int?) { @previewed = roll }

pub fn roll(arrow: Arrow) {
  @game.roll(arrow.line) catch reason {
    if reason == :already_swept { show.perform(for_roll(arrow, :returned, 0)) }
    return say(words.refusal(reason))
  }

  show.perform(for_roll(arrow, :paid, @game.lane.rolls[@game.lane.rolls.size - 1].count))
  @spotlit = []
  say(words.after_roll(@game))
}

pub fn reset() {
  @game.reset() catch reason { return say(words.refusal(reason)) }
  show.perform([:resetting])
  @spotlit = []
  say(words.after_reset)
}

pub fn mark(square: Square, mark: Mark) { @game.mark(square, mark) }

pub fn take_hint() {
  hint = @game.take_hint() catch reason { return say(words.refusal(reason)) }
  show.perform([])
  @spotlit = hint.reasons
  say(words.hint(hint))
}

pub fn guess() {
  before = copy @game.lane
  verdict = @game.guess() catch reason { return say(words.refusal(reason)) }
  match verdict {
    :right => raise_curtain()
    :breaks_count(index) => {
      show.perform([])
      @spotlit = [index]
      say(words.broken_count(@game, index))
    }
    :fits_but_wrong => show_free_rolls(before)
  }
}

fn show_free_rolls(before: Lane) {
  free_rolls = @game.lane.rolls[before.rolls.size..]
  was_reset = @game.lane.rack != before.rack
  var cues: List<Cue> = if was_reset { [:resetting] } else { [] }
  for roll in free_rolls {
    cues.append(for_roll(arrow_for(roll.line, @side), :free, roll.count))
  }

  show.perform(cues)
  @spotlit = [@game.lane.rolls.size - 1]
  say(words.near_miss(free_rolls, @side, was_reset))
}

pub fn concede() {
  @game.concede()
  raise_curtain()
}

fn raise_curtain() {
  show.perform(if @game.outcome == :conceded { [:raising] } else { [:raising, :cheering] })
  @spotlit = []
  say(words.ending(@game, @picture.title))
}
