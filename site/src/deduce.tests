import ./board { Direction, Line, square_at }
import ./helpers { line, names, pins_at }
import ./lane { Lane }
import ./marks { Mark }

fn marked(marks: Marks, mark: Mark) -> Text {
  names(board.squares(7).filter(square => marks[square] == mark))
}

test "a full line and an empty one are forced, but a mixed one isn't" {
  var lane = Lane(3, pins_at("A1 B1 C1 B3"))
  for through in ["A1", "A2", "A3"] { lane.roll(line(:row, through)) }
  forced = forced_marks(lane.rolls, 3)
  expect marked(forced, :pin) == "A1 B1 C1" and marked(forced, :gap) == "A2 B2 C2"
}

test "a zero says nothing about squares that were already swept" {
  var lane = Lane(3, pins_at("B1"))
  lane.roll(line(:row, "B1"))
  lane.roll(line(:column, "B1"))
  expect marked(forced_marks(lane.rolls, 3), :gap) == "B2 B3"
}

test "two counts can force a square that neither forces alone" {
  var lane = Lane(3, pins_at("A1 B1"))
  lane.roll(line(:row, "A1"))
  lane.reset()
  lane.roll(line(:column, "A1"))
  lane.roll(line(:row, "A1"))
  expect marked(forced_marks(lane.rolls, 3), :pin) == "A1"
}

type Small = Int where 0 <= it < 3
data Ball { row: Small, column: Small, direction: Direction }

fn small_arrangement(bits: Int) -> Pins {
  var pins = pins_at("")
  for index, square in board.squares(3) { pins[square] = (bits >> index) % 2 == 1 }
  pins
}

test "it finds just the squares on which all the arrangements that fit agree" (
  bits: u16,
  racks: [[Ball; 3]; 3],
) {
  var lane = Lane(3, small_arrangement(bits))
  for rack in racks {
    for ball in rack {
      lane.roll(Line.through(square_at(ball.row, ball.column), ball.direction))
    }

    lane.reset()
  }

  fitting = List.filled_by(512, small_arrangement).filter(pins => fits_all(lane.rolls, pins))
  forced = forced_marks(lane.rolls, 3)
  for square in board.squares(3) {
    expect (forced[square] == :pin) == fitting.all(pins => pins[square])
    expect (forced[square] == :gap) == fitting.all(pins => not pins[square])
  }
}
