// One finger on the stage. Several are in pinch.tests.
import test_tabs { wait }

import ./player {
  counts, is_ringed, marked, marks_in_row, notice, open_phone, open_still, open_upright_phone,
  point, slide, supplies, tap, touch,
}

with test_tabs

test "a finger aims with one tap and rolls with the next, unless it's interrupted" {
  tab = open_phone()
  tap(tab, "4")
  expect notice(tab) == "Tap again to roll along row 4."
  touch(tab, "4")
  tab.cancel_touch()
  tap(tab, "4")
  expect supplies(tab) == ["26", "3"]
  tap(tab, "4")
  expect notice(tab) == "Row 4 knocked over 3 pins."
}

test "a finger that slides to another arrow is told of that one" {
  tab = open_phone()
  touch(tab, "2")
  slide(tab, "3")
  tab.finger_up()
  expect notice(tab) == "Tap again to roll along row 3."
}

test "after a hint, a finger's aim is still drawn, but its next tap only aims again" {
  tab = open_upright_phone()
  tap(tab, "2 2")
  expect not is_ringed(tab, "C5")
  tap(tab, "5")
  tab.tap("Hint")
  expect notice(tab) == "A2 must be a pin, because of roll 1." and is_ringed(tab, "C5")
  wait(1s)
  tap(tab, "5")
  expect notice(tab) == "Tap again to roll along row 5." and supplies(tab) == ["25", "3"]
  tap(tab, "5")
  expect notice(tab) == "Row 5 knocked over 1 pin." and supplies(tab) == ["24", "3"]
}

test "a mouse that leaves the stage hides a finger's aim, and the promised tap still rolls" {
  tab = open_still()
  point(tab, "C3")
  tap(tab, "5")
  expect is_ringed(tab, "C5")
  tab.hover("Hint")
  expect not is_ringed(tab, "C5") and notice(tab) == "Tap again to roll along row 5."
  tap(tab, "5")
  expect counts(tab) == ["1"]
}

test "a mouse that moves during a finger's drag marks nothing, and the drag goes on" {
  tab = open_still()
  touch(tab, "A2")
  point(tab, "E4")
  slide(tab, "B2")
  tab.finger_up()
  expect marked(tab) == "A2:P B2:P"
}

test "whatever a finger has done, a tap rolls a ball just when the page has said that it will" {
  set_time_limit(240s)
  tab = open_phone()
  for before in ["2 3", "2 C3", "C3 3", "3 3, C3 C3", "3 3, 3 2", "2 2, 2 2", "3 3, Hint"] {
    for row in ["2", "3"] {
      // Each gesture is a place to come down and one to lift, or else a button.
      for gesture in "A1 A1, {before}".split_text(", ") {
        (from, some(to)) = gesture.cut(' ') else {
          tab.tap(gesture)
          continue
        }

        touch(tab, from)
        if to != from { slide(tab, to) }
        tab.finger_up()
      }

      is_promised = notice(tab) == "Tap again to roll along row {row}."
      tap(tab, row)
      has_rolled = not notice(tab).starts_with("Tap again")
      expect (before, row, has_rolled) == (before, row, is_promised)
    }
  }
}

test "a finger can roll and mark in the far corner of the largest board, on a small phone" {
  tab = open_phone()
  tab.resize(320, 568)
  tab.tap("Frame 9")
  tap(tab, "G G 7 7 G7 F7 F7")
  expect counts(tab) == ["5", "4"] and marks_in_row(tab, 7) == ".....xP"
}
