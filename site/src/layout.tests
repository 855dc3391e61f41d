import ./helpers { at, line }

test "every line has an arrow" (side: Side) {
  expect board.lines(side).all(line => arrows(side).any(arrow => arrow.line == line))
}

test "each arrow points through the middle of just the squares of its line" (side: Side) {
  for arrow in arrows(side) {
    path = List.filled_by(40, step => arrow.position.moved(arrow.heading, 0.1 + F64(step) / 4.0))
    crossed = board.squares(side)
      .filter(square => path.any(point => point.distance_to(center_of(square)) < 0.25))
    expect crossed == arrow.line.squares(side)
    expect square_under(arrow.landing(side), side) is none
  }
}

test "pointing at an arrow picks that arrow" (side: Side) {
  expect arrows(side).all(arrow => arrow_under(arrow.position, side) == arrow)
}

test "the curtain has squares and no arrows, even at its edge" {
  edge = Point { x: 0.01, y: 1.5 }
  expect square_under(edge, 5) == at("A2") and arrow_under(edge, 5) is none
  outside = Point { x: -0.01, y: 1.5 }
  expect square_under(outside, 5) is none and arrow_under(outside, 5)?.line == line(:rising, "A1")
  expect square_under(Point { x: 5.0, y: 1.5 }, 5) is none
}
