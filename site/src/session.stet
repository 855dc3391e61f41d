// The game in hand, and the moves that the page's controls make in it.
import ./board { Square }
import ./layout { Arrow }
import ./marks { Mark }
import ./pictures { Puzzle }
import ./words

pub var puzzle = Puzzle.frame(1)
pub var game = Puzzle.frame(1).picture().new_game()
pub var notice: Text = words.welcome

// The positions of the rolls that have been picked out, and of one that's only being pointed at.
pub var spotlit: List<Int> = []
var previewed: Int? = none

pub live featured: List<Int> = if @previewed is some(index) { [index] } else { @spotlit }
pub live picture = @puzzle.picture()
pub live side = @game.lane.side

pub fn say(text: Str) { @notice = text }

pub fn toggle_spotlight(rolls: [Int]) {
  @spotlit = if @spotlit == rolls { [] } else { rolls }
}

pub fn preview(roll: Int?) { @previewed = roll }

pub fn roll(arrow: Arrow) {
  @game.roll(arrow.line) catch reason { return say(words.refusal(reason)) }
  @spotlit = []
  say(words.after_roll(@game))
}

pub fn reset() {
  @game.reset() catch reason { return say(words.refusal(reason)) }
  @spotlit = []
  say(words.after_reset)
}

pub fn mark(square: Square, mark: Mark) { @game.mark(square, mark) }

pub fn take_hint() {
  hint = @game.take_hint() catch reason { return say(words.refusal(reason)) }
  @spotlit = hint.reasons
  say(words.hint(hint))
}

pub fn guess() {
  before = copy @game.lane
  verdict = @game.guess() catch reason { return say(words.refusal(reason)) }
  match verdict {
    :right => raise_curtain()
    :breaks_count(index) => {
      @spotlit = [index]
      say(words.broken_count(@game, index))
    }
    :fits_but_wrong => {
      @spotlit = [@game.lane.rolls.size - 1]
      free_rolls = @game.lane.rolls[before.rolls.size..]
      say(words.near_miss(free_rolls, @side, was_reset: @game.lane.rack != before.rack))
    }
  }
}

pub fn concede() {
  @game.concede()
  raise_curtain()
}

fn raise_curtain() {
  @spotlit = []
  say(words.ending(@game, @picture.title))
}
