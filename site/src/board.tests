import ./helpers { at, line, names }

test "each direction through a square crosses the squares that it should" {
  expect names(line(:row, "B3").squares(4)) == "A3 B3 C3 D3"
  expect names(line(:column, "B3").squares(4)) == "B1 B2 B3 B4"
  expect names(line(:falling, "B3").squares(4)) == "A2 B3 C4"
  expect names(line(:rising, "B3").squares(4)) == "D1 C2 B3 A4"
}

test "a diagonal doesn't wrap round the edge of the largest board" {
  expect names(line(:falling, "F1").squares(7)) == "F1 G2"
  expect names(line(:rising, "B1").squares(7)) == "B1 A2"
}

test "four lines cross each square" (side: Side) {
  all = lines(side)
  expect all.size == 6 * side - 2
  expect squares(side).all(square => all.count(line => line.crosses(square)) == 4)
}

test "lines are named from left to right" {
  expect square_name(at("G7")) == "G7"
  expect line(:row, "B3").name(5) == "row 3"
  expect line(:column, "B3").name(5) == "column B"
  expect line(:falling, "B3").name(5) == "diagonal A2–D5"
  expect line(:rising, "B3").name(5) == "diagonal A4–D1"
  expect line(:rising, "E5").name(5) == "corner E5"
}
