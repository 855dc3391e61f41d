import ./helpers { line, names, pins_at }

test "the shortest line that tells them apart is rolled, on the pins as they stand" {
  var lane = Lane(3, pins_at("A1 B2"))
  lane.roll(line(:row, "A1"))
  disprove(edit lane, pins_at("B1 C3"))
  expect lane.rack == 1 and lane.rolls.size == 2
  expect names(lane.rolls[1].squares) == "C3" and lane.rolls[1].count == 0
}

test "the pins are stood up again if every mistake is on a swept square" {
  var lane = Lane(3, pins_at("A1 B2"))
  lane.roll(line(:row, "A1"))
  disprove(edit lane, pins_at("B1 B2"))
  expect lane.rack == 2 and lane.rolls.size == 2
  expect names(lane.rolls[1].squares) == "A1" and lane.rolls[1].count == 1
}

test "two arrangements that agree along every line take two balls" {
  (pinwheel, mirrored) = (pins_at("B1 D2 C4 A3"), pins_at("C1 D3 B4 A2"))
  var lane = Lane(4, pinwheel)
  expect not board.lines(4).any(line => tells_apart(lane, line, mirrored))
  disprove(edit lane, mirrored)
  expect lane.rolls.map(roll => roll.fits(mirrored)) == [true, false]
}
