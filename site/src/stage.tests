// What the stage shows of each roll. Most of these play the first frame, whose heart is drawn in
// player.tests.
import test_tabs { BrowserTab }

import ./player { click, color, is_ringed, notice, open_still, point, supplies }

with test_tabs

test "each ball counts the pins that are still standing, until a reset" {
  tab = open_still()
  expect tab.is_disabled("Reset pins")
  click(tab, "2")
  expect notice(tab) == "Row 2 knocked over 5 pins."
  click(tab, "A")
  expect notice(tab) == "Column A knocked over 1 pin."
  tab.click("Reset pins")
  click(tab, "A")
  expect notice(tab) == "Column A knocked over 2 pins."
  expect supplies(tab) == ["23", "2"]
}

test "a track covers only the squares that its ball counted, and a reset wipes it" {
  tab = open_still()
  bare = color(tab, "D2", right: 0.2, down: 0.2)
  click(tab, "2 D")
  (row, column) = (color(tab, "D2", right: 0.2, down: 0.2), color(tab, "D4", right: 0.2))
  expect row.g > bare.g + 30 and row.g > row.b
  expect column.b > bare.b + 30 and column.b > column.g
  expect color(tab, "C4").g < 40
  tab.click("Reset pins")
  expect color(tab, "D2", right: 0.2, down: 0.2) == bare
}

test "aiming rings just the squares that the ball would count" {
  tab = open_still()
  click(tab, "2")
  point(tab, "D")
  rings = ["D1", "D2", "D3", "C3"].map(square => is_ringed(tab, square))
  expect rings == [true, false, true, false]
}

// The dark and light spots of the number on row 1's badge.
fn first_badge(tab: BrowserTab, frame: Str) -> List<Bool> {
  tab.click(frame)
  click(tab, "1")
  var spots = List<Bool>()
  for down in [-0.08, -0.04, 0.0, 0.04] {
    for right in [-0.36, -0.31, -0.26] { spots.push(color(tab, "A1", right, down).g < 128) }
  }

  spots
}

test "a track's badge follows its count" {
  // The top rows of the first three frames have 2, 1 and 2 pins.
  tab = open_still()
  heart = first_badge(tab, "Frame 1")
  expect first_badge(tab, "Frame 2") != heart and first_badge(tab, "Frame 3") == heart
}

test "an arrow fades while its whole line is swept" {
  tab = open_still()
  click(tab, "B")
  tab.hover("Hint")
  expect color(tab, "B", right: 0.13, down: -0.13).b < 150
  expect color(tab, "C", right: 0.13, down: -0.13).b == 0xff
}

// The dark and light spots on A1, while a hint shows row 1 as it was rolled in two racks.
fn badges_for_hint(tab: BrowserTab, frame: Str) -> List<Bool> {
  tab.click(frame)
  click(tab, "1")
  tab.click("Reset pins")
  click(tab, "B 1")
  tab.click("Hint")
  expect notice(tab).ends_with("because of rolls 1 and 3 together.")
  var spots = List<Bool>()
  for step in -6..=6 {
    for right in [-0.35, -0.27] {
      spots.push(color(tab, "A1", right, 0.04 * F64(step)).g < 128)
    }
  }

  spots
}

test "a hint that names two rolls along one line shows the earlier one's count too" {
  // Row 1 counts 2 and then 1 in the first frame, and 1 both times in the second.
  tab = open_still()
  expect badges_for_hint(tab, "Frame 1") != badges_for_hint(tab, "Frame 2")
}
