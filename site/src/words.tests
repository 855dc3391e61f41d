import ./helpers { at, line, pins_at }
import ./lane { Lane }

test "a hint owns up to the settled squares that it builds on" {
  told = hint(Hint { square: at("B3"), has_pin: true, reasons: [0, 4, 6], builds_on_marks: true })
  expect told
    == "B3 must be a pin, because of rolls 1, 5 and 7 together and the squares that you've settled."
}

test "both free balls are reported when it takes two" {
  var lane = Lane(3, pins_at("A1 A2 A3"))
  lane.roll(line(:row, "A1"))
  lane.roll(line(:column, "A1"))
  expect near_miss(lane.rolls, 3, was_reset: false)
    .ends_with("house: row 1 knocked over 1 pin, and then column A knocked over 2 pins.")
}
