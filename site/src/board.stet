// The squares of the board, and the lines that a ball can take across them.
import json { Json }

pub const max_side = 7
pub const square_count = max_side * max_side

pub type Side = Int where 1 <= it <= max_side
pub type Coordinate = Int where 0 <= it < max_side

// Squares are numbered in reading order on the largest board. A smaller board is its top left
// corner, so a square's number means the same on every board.
pub type Square = Int where 0 <= it < square_count

// Says of each square whether it has a pin.
pub type Pins = [Bool; square_count]

pub fn square_at(row: Coordinate, column: Coordinate) -> Square { row * max_side + column }
pub fn row_of(square: Square) -> Coordinate { square / max_side }
pub fn column_of(square: Square) -> Coordinate { square % max_side }

pub fn is_on_board(square: Square, side: Side) -> Bool {
  claim result == (square / max_side < side and square % max_side < side)

  row_of(square) < side and column_of(square) < side
}

// The squares of a board, in reading order.
pub fn squares(side: Side) -> List<Square> {
  claim every square: Square { result.has(square) == is_on_board(square, side) }
  claim every i in 0..result.size {
    every earlier in 0..i { result[earlier] < result[i] }
  }

  var found = List<Square>()
  for square in 0..square_count {
    if is_on_board(square, side) { found.push(square) }
  }

  found
}

// A falling diagonal runs down to the right, and a rising one runs up to the right.
pub type Direction = row | column | falling | rising
pub Direction is Json

// The offset tells a line from the others that have its direction.
pub data Line { direction: Direction, offset: Int }
pub Line is Json

pub fn Line.through(square: Square, direction: Direction) -> Line {
  (row, column) = (Int(row_of(square)), Int(column_of(square)))
  offset = match direction {
    :row => row
    :column => column
    :falling => column - row
    :rising => column + row
  }

  Line { direction, offset }
}

pub fn Line.crosses(self, square: Square) -> Bool { Line.through(square, @direction) == self }

// A line holds just the squares that a ball reaches by going straight on from any one of them.
pub proof fn lines_are_straight(start: Square, direction: Direction, other: Square) {
  spec down = other / max_side - start / max_side
  spec right = other % max_side - start % max_side
  claim Line.through(start, direction).crosses(other) == match direction {
    :row => down == 0
    :column => right == 0
    :falling => down == right
    :rising => down == -right
  }
}

// Each square is listed once, so no pin is counted twice.
pub fn Line.squares(self, side: Side) -> List<Square> {
  claim every square: Square {
    result.has(square) == (is_on_board(square, side) and @crosses(square))
  }

  claim every i in 0..result.size {
    every earlier in 0..i { result[earlier] < result[i] }
  }

  squares(side).filter(square => @crosses(square))
}

// Every line that crosses the board, including the diagonals that only clip a corner.
pub fn lines(side: Side) -> List<Line> {
  claim every square: Square {
    every direction: Direction {
      if is_on_board(square, side) { result.has(Line.through(square, direction)) }
    }
  }

  var found = List<Line>()
  for offset in 0..side {
    found.push(Line { direction: :row, offset })
    found.push(Line { direction: :column, offset })
  }

  for offset in 0..2 * side - 1 {
    found.push(Line { direction: :falling, offset: offset - (side - 1) })
    found.push(Line { direction: :rising, offset })
  }

  found
}

pub fn column_name(column: Coordinate) -> Text { "ABCDEFG"[column..column + 1] }

// A name such as "C2", which is the third square of the second row.
pub fn square_name(square: Square) -> Text {
  "{column_name(column_of(square))}{row_of(square) + 1}"
}

pub fn Line.name(self, side: Side) -> Text {
  ends = @squares(side).sorted_by(column_of)
  first = ends.first() else return "a line off the board"
  last = ends[ends.size - 1]
  match @direction {
    :row => "row {row_of(first) + 1}"
    :column => "column {column_name(column_of(first))}"
    _ if first == last => "corner {square_name(first)}"
    else => "diagonal {square_name(first)}–{square_name(last)}"
  }
}
