// The game in hand, and the moves that the page's controls make in it.
import ./board { Square }
import ./layout { Arrow }
import ./marks { Mark }
import ./pictures { Puzzle }
import ./words

pub var puzzle = Puzzle.frame(1)
pub var game = Puzzle.frame(1).picture().new_game()
pub var notice: Text = words.welcome

pub live picture = @puzzle.picture()
pub live side = @game.lane.side

pub fn say(text: Str) { @notice = text }

pub fn roll(arrow: Arrow) {
  @game.roll(arrow.line) catch reason { return say(words.refusal(reason)) }
  say(words.after_roll(@game))
}

pub fn reset() {
  @game.reset() catch reason { return say(words.refusal(reason)) }
  say(words.after_reset)
}

pub fn mark(square: Square, mark: Mark) { @game.mark(square, mark) }
