// These play the first frame, whose heart is drawn in player.tests.
import test_tabs { css }

import ./player { click, color, counts, open_still, point }

with test_tabs

test "the sheet keeps every count, with the newest rack on top" {
  tab = open_still()
  expect counts(tab).is_empty() and tab.has_text(css(".sheet"), "Every pin is standing.")
  click(tab, "2 C")
  tab.click("Reset pins")
  click(tab, "C 5")
  expect tab.texts(css(".rack h3")) == ["Rack 2", "Rack 1"]
  expect counts(tab) == ["4", "0", "5", "3"]
  expect tab.texts(css(".count-box small")) == ["3", "4", "1", "2"]
}

test "a box draws just the squares that its ball counted, as they're marked" {
  tab = open_still()
  click(tab, "2 D D1 D2 D5 D5")
  box = ".count-box.along-column"
  expect tab.count(css("{box} circle")) == 4 and tab.count(css("{box} circle[cx='3.5']")) == 4
  expect tab.attribute(css("{box} .is-pin"), "cy") == "0.5"
  expect tab.attribute(css("{box} .is-gap"), "cy") == "4.5"
}

test "a box says when the marks meet its count, and when they break it either way" {
  tab = open_still()
  click(tab, "5 A5")
  expect tab.is_visible("Roll 1: row 5 knocked over 1 pin, not settled")
  click(tab, "B5")
  expect counts(tab, ".broken") == ["1"]
  click(tab, "B5 C5 C5 D5 D5 E5 E5")
  expect counts(tab, ".met") == ["1"]
  click(tab, "A5")
  expect tab.is_visible("Roll 1: row 5 knocked over 1 pin, broken by your marks")
}

test "pointing at a square picks out the boxes that counted it" {
  tab = open_still()
  click(tab, "2 C")
  point(tab, "C2")
  expect counts(tab, ".touched") == ["5"]
}

test "a box from an earlier rack is shown on the curtain while it's pointed at or pressed" {
  tab = open_still()
  click(tab, "4")
  tab.click("Reset pins")
  expect color(tab, "C4", down: 0.2).g < 40
  tab.hover(css(".count-box"))
  expect color(tab, "C4", down: 0.2).g > 80
  tab.click(css(".count-box"))
  click(tab, "A1")
  expect color(tab, "C4", down: 0.2).g > 80
  tab.click("Show all of rack 1")
  expect color(tab, "C4", down: 0.2).g < 40
}
