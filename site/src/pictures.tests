import ./board { Line }
import ./deduce { forced_marks }
import ./helpers { names }
import ./lane { Roll }
import ./marks { Marks }
import ./player { note }

test "every frame is square, and uses only letters that have a color" {
  picture = Puzzle.frame(each(1..=frame_count)).picture()
  expect picture.rows.all(row => row.size == picture.side())
  expect picture.rows.all(row => row.bytes.all(cell => cell == '.' or color_for(cell) is not none))
}

test "a picture's letters become its pins" {
  pins = Puzzle.frame(3).picture().pins()
  expect names(board.squares(7).filter(square => pins[square])) == note
}

test "a creature's left mirrors its right" (seed: u32) {
  rows = creature(seed).rows
  expect rows.size == 7 and rows.all(row => row.size == 7 and row.bytes == row.bytes.reversed())
}

// The line with the fewest open squares that hasn't been asked about in just that way before.
fn next_line(game: Game, forced: Marks) -> Line? {
  asked = game.lane.rolls.map(roll => roll.squares.filter(square => forced[square] == :blank))
  board.lines(game.lane.side)
    .map(line => (line, game.lane.unswept(line).filter(square => forced[square] == :blank)))
    .filter(((_, open)) => not open.is_empty() and not asked.has(open))
    .min_by(((_, open)) => open.size)
    .map(((line, _)) => line)
}

// The square's mirror image if it's on the right of a creature, and otherwise the square itself.
fn on_the_left(square: Square) -> Square {
  board.square_at(row_of(square), min(column_of(square), 6 - column_of(square)))
}

// What the counts force for a player who's been told that the left mirrors the right.
fn forced_by_symmetry(rolls: [Roll]) -> Marks {
  folded = rolls.map(roll => Roll { ..roll, squares: roll.squares.map(on_the_left) })
  var forced = forced_marks(folded, 7)
  for square in board.squares(7) { forced[square] = forced[on_the_left(square)] }
  forced
}

// Rolls until every square is forced, and fails if the balls or the resets run out first.
fn deduced(puzzle: Puzzle, forced_in: fn(Lane) -> Marks) -> Game {
  var game = puzzle.picture().new_game()
  loop {
    forced = forced_in(game.lane)
    for square in board.squares(game.lane.side) { game.mark(square, forced[square]) }
    if board.squares(game.lane.side).all(square => forced[square] != :blank) { return game }
    if next_line(game, forced) is some(line) { game.roll(line) } else { game.reset() }
  }
}

test "a player who never peeks or guesses has enough balls and resets for every frame" {
  var game = deduced(:frame(each(1..=frame_count)), lane => forced_marks(lane.rolls, lane.side))
  expect game.guess() == :right
}

test "a player who also uses a creature's symmetry has enough for it" (seed: u32) {
  set_time_limit(120s)
  var game = deduced(:creature(seed), lane => forced_by_symmetry(lane.rolls))
  expect game.guess() == :right
}
