// Where the rolls that are shown together go on the curtain.
import ./board { Direction, column_of }
import ./lane { Roll }
import ./layout { Point, center_of }

pub data Placed { roll: Roll, badge: Point }

// Each direction has a side of the square to itself, so that badges never cover each other.
table badge_offset(direction: Direction) -> Point {
  :row     => Point { x: -0.31, y: 0.0 }
  :column  => Point { x: 0.24, y: -0.3 }
  :falling => Point { x: -0.27, y: -0.29 }
  :rising  => Point { x: -0.27, y: 0.29 }
}

pub fn placed(rolls: [Roll]) -> List<Placed> {
  rolls.map(roll => {
    start = roll.squares.min_by(column_of) else panic("a recorded roll counted no squares")
    Placed { roll, badge: center_of(start).moved(badge_offset(roll.line.direction), 1.0) }
  })
}
