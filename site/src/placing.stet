// Where the rolls that are shown together go on the curtain. A hint can name rolls from several
// racks, and those may have taken the same line.
import ./board { Direction, column_of }
import ./lane { Roll }
import ./layout { Point, center_of }

const track_width = 0.62

// Badges may overlap a little, and this far apart their numbers are still clear.
const badge_spacing = 0.29

// A track is shifted sideways from the middles of its squares, and the badge shows its count.
pub data Placed { roll: Roll, shift: Point, width: F64, badge: Point }

// Each direction has a side of the square to itself.
table badge_offset(direction: Direction) -> Point {
  :row     => Point { x: -0.31, y: 0.0 }
  :column  => Point { x: 0.24, y: -0.3 }
  :falling => Point { x: -0.27, y: -0.29 }
  :rising  => Point { x: -0.27, y: 0.29 }
}

table heading_of(direction: Direction) -> Point {
  :row     => Point { x: 1.0, y: 0.0 }
  :column  => Point { x: 0.0, y: 1.0 }
  :falling => Point { x: 0.707, y: 0.707 }
  :rising  => Point { x: 0.707, y: -0.707 }
}

// Rolls along one line run side by side. The shortest have first choice of a spot for their badges,
// and come last in the result, so that they're painted on top.
pub fn placed(rolls: [Roll]) -> List<Placed> {
  var done = List<Placed>()
  for roll in rolls.sorted_by(roll => roll.squares.size) {
    sharers = rolls.count(other => other.line == roll.line)
    before = done.count(other => other.roll.line == roll.line)
    width = track_width / F64(sharers)
    sideways = (F64(before) + 0.5) * width - track_width / 2.0
    heading = heading_of(roll.line.direction)
    shift = Point { x: -heading.y * sideways, y: heading.x * sideways }
    offset = if sharers == 1 {
      badge_offset(roll.line.direction)
    } else {
      shift.moved(heading, -0.3)
    }

    badge = clearest(roll, [offset, shift.moved(heading, 0.3), shift], done)
    done.push(Placed { roll, shift, width, badge })
  }

  done.reversed()
}

// The first spot on the roll's squares that's clear of the other badges, or else the best there is.
fn clearest(roll: Roll, offsets: [Point], others: [Placed]) -> Point {
  centers = roll.squares.sorted_by(column_of).map(center_of)
  spots = offsets.flat_map(offset => centers.map(center => center.moved(offset, 1.0)))
  spots.min_by(spot => crowding(spot, others)) else panic("a recorded roll counted no squares")
}

fn crowding(spot: Point, others: [Placed]) -> F64 {
  others.sum(other => max(badge_spacing - spot.distance_to(other.badge), 0.0))
}
