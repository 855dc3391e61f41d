// What the page says of points. Most of these play the first frame, which has 26 balls.
import test_tabs { css, wait }

import ./player { click, give_up, heart, notice, open_still, win, worth_shown }

with test_tabs

test "a ball costs 1, a hint 2 and a near miss 3, and nothing else costs anything" {
  tab = open_still()
  expect tab.texts(css(".worth")) == ["A win now scores 36 points."]
  click(tab, "2")
  expect worth_shown(tab) == 35
  wait(1s)
  click(tab, "2")
  tab.click("Reset pins")
  expect worth_shown(tab) == 35
  click(tab, "A1")
  tab.click("Guess")
  expect notice(tab).starts_with("That can't be it.") and worth_shown(tab) == 35
  tab.click("Hint")
  expect worth_shown(tab) == 33
  click(tab, heart)
  tab.click("Guess")
  expect notice(tab).starts_with("That fits every count") and worth_shown(tab) == 30
  click(tab, "A1 A1")
  tab.click("Guess")
  expect notice(tab).starts_with("Spare!") and worth_shown(tab) is none
}

test "a win is always worth at least 1" {
  set_time_limit(120s)
  tab = open_still()
  click(tab, "1 2 3 4 5")
  tab.click("Reset pins")
  click(tab, "A B C D E")
  expect worth_shown(tab) == 26
  for _ in 0..12 { tab.click("Hint") }
  expect worth_shown(tab) == 2
  for _ in 0..2 {
    tab.click("Hint")
    expect notice(tab).contains("must be")
    expect tab.texts(css(".worth")) == ["A win now scores 1 point."]
  }

  win(tab)
  expect notice(tab) == "Spare! A heart, found with 10 balls and 14 hints."
}

test "practice never says what it's worth" {
  tab = open_still()
  if each(true, false) { tab.click("Open lane") }
  expect worth_shown(tab) is not none
  give_up(tab)
  tab.click("Play it again")
  click(tab, "2")
  expect not tab.screen().contains("point")
}
