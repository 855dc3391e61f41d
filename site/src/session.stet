// The game in hand, and the moves that the page's controls make in it.
import ./board { Square }
import ./layout { Arrow }
import ./marks { Mark }
import ./pictures { Puzzle }
import ./words

pub var puzzle = Puzzle.frame(1)
pub var game = Puzzle.frame(1).picture().new_game()
pub var notice: Text = words.welcome

// The positions of the rolls that have been picked out, and of one that's only being pointed at.
pub var spotlit: List<Int> = []
var previewed: Int? = none

pub live featured: List<Int> = if @previewed is some(index) { [index] } else { @spotlit }
pub live picture = @puzzle.picture()
pub live side = @game.lane.side

pub fn say(text: Str) { @notice = text }

pub fn toggle_spotlight(rolls: [Int]) {
  @spotlit = if @spotlit == rolls { [] } else { rolls }
}

pub fn preview(roll: Int?) { @previewed = roll }

pub fn roll(arrow: Arrow) {
  @game.roll(arrow.line) catch reason { return say(words.refusal(reason)) }
  @spotlit = []
  say(words.after_roll(@game))
}

pub fn reset() {
  @game.reset() catch reason { return say(words.refusal(reason)) }
  @spotlit = []
  say(words.after_reset)
}

pub fn mark(square: Square, mark: Mark) { @game.mark(square, mark) }
