// Where things are on the stage. A square is one unit wide, and the board's top left is the origin.
import ./board { Direction, Line, Side, Square, column_of, row_of, square_at }

// The width of the wooden apron round the curtain.
pub const margin = 1.22

// The two kinds of arrow stand at different distances from the curtain, so that they don't touch.
const straight_gap = 0.86
const slanted_gap = 0.32
const landing_gap = 0.55
const arrow_reach = 0.5

pub data Point { x: F64, y: F64 }

pub fn Point.moved(self, heading: Point, steps: F64) -> Point {
  Point { x: @x + heading.x * steps, y: @y + heading.y * steps }
}

pub fn Point.toward(self, goal: Point, fraction: F64) -> Point {
  @moved(Point { x: goal.x - @x, y: goal.y - @y }, fraction)
}

pub fn Point.distance_to(self, other: Point) -> F64 { (@x - other.x).hypot(@y - other.y) }

pub fn Point.angle(self) -> F64 { @y.atan2(@x) }

pub fn stage_width(side: Side) -> F64 { F64(side) + 2.0 * margin }

// x and y run from 0 to 1 across the whole stage.
pub fn point_on_stage(x: F64, y: F64, side: Side) -> Point {
  Point { x: x * stage_width(side) - margin, y: y * stage_width(side) - margin }
}

pub fn center_of(square: Square) -> Point {
  Point { x: F64(column_of(square)) + 0.5, y: F64(row_of(square)) + 0.5 }
}

pub fn square_under(point: Point, side: Side) -> Square? {
  if not (0.0 <= point.x < F64(side) and 0.0 <= point.y < F64(side)) { return none }
  square_at(
    point.y.floor().to_int_clamped(0, side - 1),
    point.x.floor().to_int_clamped(0, side - 1),
  )
}

// A quick pointer is only seen now and then, so this follows it in steps of at most a square.
pub fn squares_passed(from: Point, to: Point, side: Side) -> List<Square> {
  steps = max((to.x - from.x).abs(), (to.y - from.y).abs()).ceil().to_int_clamped(1, 100)
  List
    .filled_by(steps, step => from.toward(to, F64(step + 1) / F64(steps)))
    .filter_map(point => square_under(point, side))
}

// A place on the apron to roll a ball from. One step of its heading goes from square to square.
pub data Arrow { line: Line, position: Point, heading: Point }

// Each edge has a straight arrow and a slanted one for each of its squares. The slanted ones lean
// the same way all round, like a pinwheel, and so between them they reach every diagonal.
pub fn arrows(side: Side) -> List<Arrow> {
  var found = List<Arrow>()
  for index in 0..side {
    var entry = square_at(0, index), inward = Point { x: 0.0, y: 1.0 }
    var slant = Point { x: 1.0, y: 1.0 }
    for _ in 0..4 {
      found.push(arrow_into(entry, inward, straight_gap))
      found.push(arrow_into(entry, slant, slanted_gap))
      entry = square_at(column_of(entry), side - 1 - row_of(entry))
      inward = turned_clockwise(inward)
      slant = turned_clockwise(slant)
    }
  }

  found
}

fn turned_clockwise(heading: Point) -> Point { Point { x: -heading.y, y: heading.x } }

fn arrow_into(entry: Square, heading: Point, gap: F64) -> Arrow {
  position = center_of(entry).moved(heading, -(0.5 + gap))
  Arrow { line: Line.through(entry, direction_of(heading)), position, heading }
}

fn direction_of(heading: Point) -> Direction {
  if heading.y == 0.0 { return :row }
  if heading.x == 0.0 { return :column }
  if heading.x == heading.y { :falling } else { :rising }
}

pub fn arrow_under(point: Point, side: Side) -> Arrow? {
  if square_under(point, side) is not none { return none }
  arrows(side)
    .filter(arrow => arrow.position.distance_to(point) < arrow_reach)
    .min_by(arrow => arrow.position.distance_to(point))
}

// The arrow to roll from when only the line has been chosen.
pub fn arrow_for(line: Line, side: Side) -> Arrow {
  arrows(side)
      .filter(arrow => arrow.line == line)
      .min_by(arrow => arrow.position.x - arrow.position.y)
    else panic("the line misses the board")
}

// Where a ball from this arrow comes to rest, on the far side of the curtain.
pub fn Arrow.landing(self, side: Side) -> Point {
  gap = if @line.direction is :row | :column { straight_gap } else { slanted_gap }
  @position.moved(@heading, gap + F64(@line.squares(side).size) + landing_gap)
}
