import ./helpers { at, line, pins_at }
import ./lane { Lane }

test "there's no hint while the counts leave every square open" {
  var lane = Lane(3, pins_at("A1 B2"))
  expect find_hint(lane.rolls, 3, no_marks) is none
  lane.roll(line(:row, "A1"))
  expect find_hint(lane.rolls, 3, no_marks) is none
}

test "a hint doesn't build on a mark that's only a lucky guess" {
  var lane = Lane(3, pins_at("A1"))
  lane.roll(line(:row, "A1"))
  expect find_hint(lane.rolls, 3, with_mark(no_marks, at("A1"), :pin)) is none
}

test "a hint corrects a mistake before it fills a blank, and never repeats a mark" {
  var lane = Lane(2, pins_at("A1 B1"))
  lane.roll(line(:row, "A1"))
  mistaken = with_mark(no_marks, at("B1"), :gap)
  expect find_hint(lane.rolls, 2, mistaken)
    == Hint { square: at("B1"), has_pin: true, reasons: [0] }
  done = with_mark(with_mark(no_marks, at("A1"), :pin), at("B1"), :pin)
  expect find_hint(lane.rolls, 2, done) is none
}

test "a hint names just the rolls that it needs" {
  var lane = Lane(3, pins_at("A1 B1 A3"))
  lane.roll(line(:row, "A1"))
  lane.roll(line(:row, "A3"))
  lane.reset()
  lane.roll(line(:column, "A1"))
  lane.roll(line(:row, "A1"))
  hint = find_hint(lane.rolls, 3, no_marks)
  expect hint == Hint { square: at("A1"), has_pin: true, reasons: [0, 3] }
}

test "a square that one roll settles comes before one that takes two" {
  var lane = Lane(3, pins_at("A1 B1"))
  lane.roll(line(:row, "A1"))
  lane.reset()
  lane.roll(line(:column, "A1"))
  lane.roll(line(:row, "A1"))
  lane.roll(line(:rising, "C3"))
  hint = find_hint(lane.rolls, 3, no_marks)
  expect hint == Hint { square: at("C3"), has_pin: false, reasons: [3] }
}

test "a hint says when it builds on a forced square that's already marked" {
  var lane = Lane(2, pins_at("A1"))
  lane.roll(line(:row, "A1"))
  lane.reset()
  lane.roll(line(:rising, "A1"))
  hint = find_hint(lane.rolls, 2, with_mark(no_marks, at("A1"), :pin))
  expect hint == Hint { square: at("B1"), has_pin: false, reasons: [0], builds_on_marks: true }
}
