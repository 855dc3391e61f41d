// Finds the free roll that tells a wrong guess from the true arrangement.
import ./board { Line, Pins, Square }
import ./lane { Lane, RackNumber, fits_all, pins_among, was_swept }

pub fn is_right(lane: Lane, guess: Pins) -> Bool {
  claim result == every square: Square {
    if board.is_on_board(square, lane.side) { guess[square] == lane.original_pins()[square] }
  }

  wrong_squares(lane, guess).is_empty()
}

fn wrong_squares(lane: Lane, guess: Pins) -> List<Square> {
  board.squares(lane.side).filter(square => guess[square] != lane.original_pins()[square])
}

// Whether a ball on this line would count something other than what the guess predicts.
fn tells_apart(lane: Lane, line: Line, guess: Pins) -> Bool {
  squares = lane.unswept(line)
  pins_among(squares, guess) != pins_among(squares, lane.original_pins())
}

// Every square where the guess is wrong has been swept, so no ball could reach it.
pub spec fn needs_reset(lane: Lane, guess: Pins) -> Bool {
  every square: Square {
    if board.is_on_board(square, lane.side) and guess[square] != lane.original_pins()[square] {
      lane.is_swept(square)
    }
  }
}

// If a ball took this line in the given rack, the guess would have a different number of pins
// standing in its way than there really are.
pub spec fn would_tell(lane: Lane, rack: RackNumber, line: Line, guess: Pins) -> Bool {
  standing = line.squares(lane.side).filter(square => not was_swept(lane.rolls, rack, square))
  pins_among(standing, guess) != pins_among(standing, lane.original_pins())
}

// Rolls for free until there's a count that the guess doesn't fit. That nearly always takes one
// ball, and never more than two.
pub fn disprove(edit lane: Lane, guess: Pins) {
  proved require not is_right(lane, guess)

  // There always is such a roll. A reset could only panic by overflowing the rack's number.
  claim terminates
  claim never panics except [Lane.reset]
  claim not fits_all(lane.rolls, guess)
  claim (old lane).rolls.is_prefix_of(lane.rolls)
  claim 1 <= lane.rolls.size - old lane.rolls.size <= 2
  claim every index in old lane.rolls.size..lane.rolls.size {
    lane.rolls[index].is_free and lane.rolls[index].rack == lane.rack
  }

  claim lane.side == old lane.side and lane.original_pins() == old lane.original_pins()

  // The pins are stood up again just when no ball could reach a square where the guess is wrong.
  claim lane.rack == old lane.rack + Int(needs_reset(old lane, guess))

  // It takes two balls only when there's no line at all along which one would do.
  claim if lane.rolls.size == old lane.rolls.size + 2 {
    every line: Line { not would_tell(old lane, lane.rack, line, guess) }
  }

  wrong = wrong_squares(lane, guess)
  if wrong.all(square => lane.is_swept(square)) { lane.reset() }
  if shortest_telling_line(lane, guess) is some(line) { return lane.roll(line, is_free: true) }

  // The guess's mistakes cancel out along every line. Sweeping one of them away with its row
  // leaves that square's column out of balance.
  square = wrong.first_where(square => not lane.is_swept(square)) else never
  (row, column) = (Line.through(square, :row), Line.through(square, :column))
  spec before = lane
  lane.roll(row, is_free: true)
  proof column_tips_over(before, lane, square, guess)
  lane.roll(column, is_free: true)
  prove not lane.rolls[lane.rolls.size - 1].fits(guess)
}

// A column that was in balance isn't any longer, once a row has swept a wrong square out of it.
proof fn column_tips_over(before: Lane, after: Lane, wrong: Square, guess: Pins) {
  spec row = Line.through(wrong, :row)
  spec column = Line.through(wrong, :column)

  require board.is_on_board(wrong, before.side), not before.is_swept(wrong)
  require guess[wrong] != before.original_pins()[wrong], not tells_apart(before, column, guess)
  require after.side == before.side, after.original_pins() == before.original_pins()
  require every square: Square {
    after.is_swept(square) == (before.is_swept(square) or row.crosses(square))
  }

  claim tells_apart(after, column, guess)

  squares = column.squares(before.side)
  prove squares.has(wrong)
  one_square_fewer(before, after, squares, wrong, guess)
  one_square_fewer(before, after, squares, wrong, before.original_pins())
}

// Sweeping just one of some squares takes its pin, if it has one, out of their count.
proof fn one_square_fewer(before: Lane, after: Lane, squares: [Square], swept: Square, pins: Pins) {
  require not before.is_swept(swept)
  require every square in squares {
    after.is_swept(square) == (before.is_swept(square) or square == swept)
  }

  claim pins_among(squares.filter(square => not before.is_swept(square)), pins)
    == pins_among(squares.filter(square => not after.is_swept(square)), pins)
      + if pins[swept] { squares.count_of(swept) } else { 0 }

  if squares.size > 0 {
    one_square_fewer(before, after, squares[..squares.size - 1], swept, pins)
  }
}

// The shortest line says the most about each of its squares, and disturbs the fewest pins.
fn shortest_telling_line(lane: Lane, guess: Pins) -> Line? {
  claim if result is some(line) { tells_apart(lane, line, guess) }
  claim if result is none {
    every line: Line { not tells_apart(lane, line, guess) }
  }

  // A line that tells them apart has a square on the board, and so is one of those that are tried.
  prove every line: Line {
    if tells_apart(lane, line, guess) { board.lines(lane.side).has(line) }
  } by {
    square = lane.unswept(line)[0]
    prove lane.unswept(line).has(square)
  }

  board.lines(lane.side)
    .filter(line => tells_apart(lane, line, guess))
    .min_by(line => lane.unswept(line).size)
}
