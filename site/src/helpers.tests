// Lets tests write squares and arrangements as a person would.
import ./board { Direction, Line, Pins, Square, square_at, square_count, square_name }

// The square with a name such as "C2".
pub fn at(name: Str) -> Square { square_at(Int(name[1] - '1'), Int(name[0] - 'A')) }

pub fn line(direction: Direction, through: Str) -> Line { Line.through(at(through), direction) }

pub fn names(squares: [Square]) -> Text { squares.map(square_name).join(" ") }

// An arrangement that has pins on the named squares, as in "A1 C2".
pub fn pins_at(squares: Str) -> Pins {
  var pins = [false; square_count]
  for name in squares.words() { pins[at(name)] = true }
  pins
}
