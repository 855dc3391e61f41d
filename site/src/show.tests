// These play the first frame, whose heart is drawn in player.tests.
import test_tabs { css, wait }

import ./player {
  boxes, click, color, counts, heart, notice, open_moving, supplies, type_keys, win,
}

with test_tabs

test "a count is kept back until its ball has come out" {
  tab = open_moving()
  click(tab, "4")
  wait(400ms)
  expect notice(tab) == "…" and boxes(tab) == 0
  wait(600ms)
  expect notice(tab) == "Row 4 knocked over 3 pins." and counts(tab) == ["3"]
}

test "moves that are made in a hurry are all kept" {
  tab = open_moving()
  click(tab, "2 C")
  tab.click("Reset pins")
  click(tab, "C C A1")
  wait(2s)
  expect counts(tab) == ["4", "5", "3"] and supplies(tab) == ["23", "2"]
}

test "a free reset is acted out before its free roll" {
  tab = open_moving()
  click(tab, "1 {heart} A1 B1")
  tab.click("Guess")
  expect tab.count(css(".rack")) == 1
  wait(1200ms)
  expect tab.count(css(".rack")) == 2 and boxes(tab) == 1
  wait(1200ms)
  expect boxes(tab) == 2
}

test "the curtain rises from the bottom" {
  tab = open_moving()
  win(tab)
  wait(900ms)
  expect color(tab, "C5", right: 0.35).r == 0xf0 and color(tab, "B1", right: 0.35).r < 0xc0
  expect tab.count(css(".frames b")) == 0
  wait(4s)
  expect tab.count(css(".frames b")) == 1
  expect color(tab, "B1", right: 0.35).r == 0xf0 and notice(tab).starts_with("Strike!")
}

test "changing frames in the middle of a roll leaves both games whole" {
  tab = open_moving()
  click(tab, "2")
  tab.click("Frame 10")
  expect boxes(tab) == 0 and supplies(tab) == ["40", "2"]
  tab.click("Frame 1")
  expect counts(tab) == ["5"]
}

test "a key that's pressed again while its ball rolls still shows that ball's count" {
  tab = open_moving()
  tab.focus(css("#stage"))
  type_keys(tab, "down 1 1")
  wait(1s)
  expect notice(tab) == "Row 3 knocked over 5 pins."
}
