// These play the first frame, whose heart is drawn in player.tests.
import test_tabs { BrowserTab, css, wait }

import ./player {
  click, color, counts, marks_in_row, notice, open_phone, open_still, point, slide, supplies, tap,
  touch,
}

with test_tabs

test "each ball counts the pins that are still standing, until a reset" {
  tab = open_still()
  expect tab.is_disabled("Reset pins")
  click(tab, "2")
  expect notice(tab) == "Row 2 knocked over 5 pins."
  click(tab, "A")
  expect notice(tab) == "Column A knocked over 1 pin."
  tab.click("Reset pins")
  click(tab, "A")
  expect notice(tab) == "Column A knocked over 2 pins."
  expect supplies(tab) == ["23", "2"]
}

test "a slanted arrow rolls along its diagonal" {
  tab = open_still()
  click(tab, "B1", right: -0.82, down: -0.82)
  expect notice(tab) == "Diagonal B1–E4 knocked over 3 pins."
  click(tab, "A4", right: -0.82, down: 0.82)
  expect notice(tab) == "Diagonal A4–D1 knocked over 2 pins."
}

test "a track covers only the squares that its ball counted, and a reset wipes it" {
  tab = open_still()
  bare = color(tab, "D2", right: 0.2, down: 0.2)
  click(tab, "2 D")
  (row, column) = (color(tab, "D2", right: 0.2, down: 0.2), color(tab, "D4", right: 0.2))
  expect row.g > bare.g + 30 and row.g > row.b
  expect column.b > bare.b + 30 and column.b > column.g
  expect color(tab, "C4").g < 40
  tab.click("Reset pins")
  expect color(tab, "D2", right: 0.2, down: 0.2) == bare
}

test "a double click costs one ball and shows its count, and a click a second later is new" {
  tab = open_still()
  click(tab, "3 3")
  expect supplies(tab) == ["25", "3"] and notice(tab) == "Row 3 knocked over 5 pins."
  wait(1s)
  click(tab, "3")
  expect supplies(tab) == ["25", "3"] and notice(tab).contains("You get the ball back.")
}

test "a quick click on an arrow is a new one, if another click came between" {
  tab = open_still()
  click(tab, "3 C3 3")
  expect notice(tab).contains("You get the ball back.")
}

test "a press that slides off its arrow rolls nothing" {
  tab = open_still()
  point(tab, "3")
  tab.pointer_down()
  point(tab, "4")
  tab.pointer_up()
  expect supplies(tab) == ["26", "3"]
}

test "a finger aims with one tap and rolls with the next, unless it's interrupted" {
  tab = open_phone()
  tap(tab, "4")
  expect notice(tab) == "Tap again to roll along row 4."
  touch(tab, "4")
  tab.cancel_touch()
  tap(tab, "4")
  expect supplies(tab) == ["26", "3"]
  tap(tab, "4")
  expect notice(tab) == "Row 4 knocked over 3 pins."
}

test "a finger that slides to another arrow is told of that one" {
  tab = open_phone()
  touch(tab, "2")
  slide(tab, "3")
  tab.finger_up()
  expect notice(tab) == "Tap again to roll along row 3."
}

test "whatever a finger has done, a tap rolls a ball just when the page has said that it will" {
  set_time_limit(240s)
  tab = open_phone()
  for before in ["2 3", "2 C3", "C3 3", "3 3, C3 C3", "3 3, 3 2", "2 2, 2 2", "3 3, Hint"] {
    for row in ["2", "3"] {
      // Each gesture is a place to come down and one to lift, or else a button.
      for gesture in "A1 A1, {before}".split_text(", ") {
        (from, some(to)) = gesture.cut(' ') else {
          tab.tap(gesture)
          continue
        }

        touch(tab, from)
        if to != from { slide(tab, to) }
        tab.finger_up()
      }

      is_promised = notice(tab) == "Tap again to roll along row {row}."
      tap(tab, row)
      has_rolled = not notice(tab).starts_with("Tap again")
      expect (before, row, has_rolled) == (before, row, is_promised)
    }
  }
}

test "clicks take a square from blank to pin, to gap and back" {
  tab = open_still()
  click(tab, "A2 B2 B2 C2 C2 C2 E2")
  expect marks_in_row(tab, 2) == "Px..P" and marks_in_row(tab, 1) == "....."
}

test "a right click marks a gap, or rubs one out" {
  tab = open_still()
  tab.right_click(css("#stage"))
  expect marks_in_row(tab, 3) == "..x.."
  tab.right_click(css("#stage"))
  expect marks_in_row(tab, 3) == "....."
}

test "a drag marks the blanks that it crosses, rolls nothing, and ends when it's let go" {
  tab = open_still()
  click(tab, "B3 B3")
  point(tab, "D3")
  tab.pointer_down()
  for name in ["C3", "D3", "C3", "B3", "A3", "3"] { point(tab, name) }
  tab.pointer_up()
  point(tab, "E3")
  expect marks_in_row(tab, 3) == "PxPP." and supplies(tab) == ["26", "3"]
}

test "a quick drag marks the squares between the places where the pointer was seen" {
  tab = open_still()
  point(tab, "A2")
  tab.pointer_down()
  point(tab, "E2")
  tab.pointer_up()
  expect marks_in_row(tab, 2) == "PPPPP"
}

test "a drag doesn't jump from one finger to another" {
  tab = open_phone()
  touch(tab, "A2")
  touch(tab, "E2", finger: 2)
  slide(tab, "A3")
  expect marks_in_row(tab, 2) == "....." and marks_in_row(tab, 3) == "....."
}

test "aiming rings just the squares that the ball would count" {
  tab = open_still()
  click(tab, "2")
  point(tab, "D")
  rings = ["D1", "D2", "D3", "C3"].map(square => color(tab, square, right: 0.4).b > 240)
  expect rings == [true, false, true, false]
}

// The dark and light spots of the number on row 1's badge.
fn first_badge(tab: BrowserTab, frame: Str) -> List<Bool> {
  tab.click(frame)
  click(tab, "1")
  var spots = List<Bool>()
  for down in [-0.08, -0.04, 0.0, 0.04] {
    for right in [-0.36, -0.31, -0.26] { spots.push(color(tab, "A1", right, down).g < 128) }
  }

  spots
}

test "a track's badge follows its count" {
  // The top rows of the first three frames have 2, 1 and 2 pins.
  tab = open_still()
  heart = first_badge(tab, "Frame 1")
  expect first_badge(tab, "Frame 2") != heart and first_badge(tab, "Frame 3") == heart
}

test "an arrow fades while its whole line is swept" {
  tab = open_still()
  click(tab, "B")
  tab.hover("Hint")
  expect color(tab, "B", right: 0.13, down: -0.13).b < 150
  expect color(tab, "C", right: 0.13, down: -0.13).b == 0xff
}

// The dark and light spots on A1, while a hint shows row 1 as it was rolled in two racks.
fn badges_for_hint(tab: BrowserTab, frame: Str) -> List<Bool> {
  tab.click(frame)
  click(tab, "1")
  tab.click("Reset pins")
  click(tab, "B 1")
  tab.click("Hint")
  expect notice(tab).ends_with("because of rolls 1 and 3 together.")
  var spots = List<Bool>()
  for step in -6..=6 {
    for right in [-0.35, -0.27] {
      spots.push(color(tab, "A1", right, 0.04 * F64(step)).g < 128)
    }
  }

  spots
}

test "a hint that names two rolls along one line shows the earlier one's count too" {
  // Row 1 counts 2 and then 1 in the first frame, and 1 both times in the second.
  tab = open_still()
  expect badges_for_hint(tab, "Frame 1") != badges_for_hint(tab, "Frame 2")
}

test "a finger can roll and mark in the far corner of the largest board, on a small phone" {
  tab = open_phone()
  tab.resize(320, 568)
  tab.tap("Frame 9")
  tap(tab, "G G 7 7 G7 F7 F7")
  expect counts(tab) == ["5", "4"] and marks_in_row(tab, 7) == ".....xP"
}
