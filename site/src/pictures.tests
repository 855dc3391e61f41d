import ./board { Line }
import ./deduce { forced_marks }
import ./helpers { names }
import ./marks { Marks }

test "every frame is square, and uses only letters that have a color" {
  picture = Puzzle.frame(each(1..=frame_count)).picture()
  expect picture.rows.all(row => row.size == picture.side())
  expect picture.rows.all(row => row.bytes.all(cell => cell == '.' or color_for(cell) is not none))
}

test "a picture's letters become its pins" {
  pins = Puzzle.frame(3).picture().pins()
  expect names(board.squares(7).filter(square => pins[square]))
    == "C1 D1 C2 E2 C3 A4 B4 C4 A5 B5 C5"
}

test "a creature's left mirrors its right" (seed: u32) {
  rows = creature(seed).rows
  expect rows.size == 7 and rows.all(row => row.size == 7 and row.bytes == row.bytes.reversed())
}

// The line with the fewest open squares that hasn't been asked about in just that way before.
fn next_line(game: Game, forced: Marks) -> Line? {
  asked = game.lane.rolls.map(roll => roll.squares.filter(square => forced[square] == :blank))
  board.lines(game.lane.side)
    .map(line => (line, game.lane.unswept(line).filter(square => forced[square] == :blank)))
    .filter(((_, open)) => not open.is_empty() and not asked.has(open))
    .min_by(((_, open)) => open.size)
    .map(((line, _)) => line)
}

test "a player who never peeks or guesses has enough balls and resets for every frame" {
  var game = Puzzle.frame(each(1..=frame_count)).picture().new_game()
  loop {
    forced = forced_marks(game.lane.rolls, game.lane.side)
    for square in board.squares(game.lane.side) { game.mark(square, forced[square]) }
    if board.squares(game.lane.side).all(square => forced[square] != :blank) { break }
    if next_line(game, forced) is some(line) { game.roll(line) } else { game.reset() }
  }

  expect game.guess() == :right
}
