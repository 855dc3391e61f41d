import ./board { Direction, Coordinate }
import ./helpers { line, names, pins_at }

fn counts(lane: Lane) -> List<Int> { lane.rolls.map(roll => roll.count) }

test "the order of the rolls changes what each one counts" {
  start = Lane(3, pins_at("A1 B1 B2 B3"))
  var row_first = copy start, column_first = copy start
  row_first.roll(line(:row, "B1"))
  row_first.roll(line(:column, "B1"))
  column_first.roll(line(:column, "B1"))
  column_first.roll(line(:row, "B1"))
  expect counts(row_first) == [2, 2] and counts(column_first) == [3, 1]
  expect names(row_first.rolls[1].squares) == "B2 B3"
}

test "fallen pins stay down until a reset stands them all up" {
  var lane = Lane(3, pins_at("A1 B2 C3 C1"))
  lane.roll(line(:falling, "A1"))
  lane.roll(line(:falling, "A1"))
  lane.roll(line(:rising, "A3"))
  lane.reset()
  lane.roll(line(:rising, "A3"))
  expect counts(lane) == [3, 0, 1, 2]
}

type Step = roll(Coordinate, Coordinate, Direction) | reset

// The model walks a ball across a grid of pins, a square at a time.
fn knock_over(edit grid: [[Bool; 7]; 7], row: Int, column: Int, direction: Direction) -> Int {
  (down, right) = match direction {
    :row => (0, 1)
    :column => (1, 0)
    :falling => (1, 1)
    :rising => (-1, 1)
  }

  var fallen = 0
  for step in -7..=7 {
    (y, x) = (row + down * step, column + right * step)
    if 0 <= y < 7 and 0 <= x < 7 and grid[y][x] {
      grid[y][x] = false
      fallen += 1
    }
  }

  fallen
}

test "counts agree with a ball that's walked across a grid" (
  picture: [[Bool; 7]; 7],
  steps: List<Step>,
) {
  var pins = [false; 49]
  for square in 0..49 { pins[square] = picture[square / 7][square % 7] }
  var lane = Lane(7, pins), grid = picture, expected = List<Int>()
  for step in steps {
    match step {
      :roll(row, column, direction) => {
        lane.roll(Line.through(row * 7 + column, direction))
        expected.push(knock_over(edit grid, row, column, direction))
      }
      :reset => {
        lane.reset()
        grid = picture
      }
    }
  }

  expect counts(lane) == expected
}
