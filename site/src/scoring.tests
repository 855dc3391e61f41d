// What the page says of points. Most of these play the first frame, which has 26 balls.
import test_tabs { css, wait }

import ./player {
  click, cottage, final_score, frame_points, give_up, heart, note, notice, open_moving, open_save,
  open_still, total, win, worth_shown,
}

with test_tabs

test "a ball costs 1, a hint 2 and a near miss 3, and nothing else costs anything" {
  tab = open_still()
  expect tab.texts(css(".worth")) == ["A win now scores 36 points."]
  click(tab, "2")
  expect worth_shown(tab) == 35
  wait(1s)
  click(tab, "2")
  tab.click("Reset pins")
  expect worth_shown(tab) == 35
  click(tab, "A1")
  tab.click("Guess")
  expect notice(tab).starts_with("That can't be it.") and worth_shown(tab) == 35
  tab.click("Hint")
  expect worth_shown(tab) == 33
  click(tab, heart)
  tab.click("Guess")
  expect notice(tab).starts_with("That fits every count") and worth_shown(tab) == 30
  click(tab, "A1 A1")
  tab.click("Guess")
  expect notice(tab).starts_with("Spare!") and worth_shown(tab) is none
  expect frame_points(tab) == ["30"] and total(tab) == "30"
  expect final_score(tab)
    == "You scored 30 points. The house took 10 balls, for 26 points. You won."
}

test "a win is always worth at least 1" {
  set_time_limit(120s)
  tab = open_still()
  click(tab, "1 2 3 4 5")
  tab.click("Reset pins")
  click(tab, "A B C D E")
  expect worth_shown(tab) == 26
  for _ in 0..12 { tab.click("Hint") }
  expect worth_shown(tab) == 2
  for _ in 0..2 {
    tab.click("Hint")
    expect notice(tab).contains("must be")
    expect tab.texts(css(".worth")) == ["A win now scores 1 point."]
  }

  win(tab)
  expect notice(tab) == "Spare! A heart, found with 10 balls and 14 hints."
  expect frame_points(tab) == ["1"]
  expect final_score(tab)
    == "You scored 1 point. The house took 10 balls, for 26 points. The house won."
}

test "as many points as the house is a tie, and nothing is said of the house until the end" {
  tab = open_still()
  click(tab, "1 2 3 4 5")
  tab.click("Reset pins")
  click(tab, "A B C D E")
  expect not tab.screen().lower_ascii().contains("house")
  win(tab)
  expect final_score(tab)
    == "You scored 26 points. The house took 10 balls, for 26 points. You tied."
}

test "practice never says what it's worth" {
  tab = open_still()
  if each(true, false) { tab.click("Open lane") }
  expect worth_shown(tab) is not none
  give_up(tab)
  tab.click("Play it again")
  click(tab, "2")
  expect not tab.screen().contains("point")
}

test "the total is of first games alone, after a reload and in a second tab too" {
  set_time_limit(120s)
  tab = open_still()
  expect frame_points(tab) == [] and total(tab) == "0"
  win(tab)
  expect final_score(tab)
    == "You scored 36 points. The house took 10 balls, for 26 points. You won."
  tab.click("Frame 2")
  give_up(tab)
  expect final_score(tab)
    == "You scored 0 points. The house took 13 balls, for 21 points. The house won."
  tab.click("Frame 3")
  click(tab, "1")
  win(tab, note)
  expect frame_points(tab) == ["36", "0", "31"] and total(tab) == "67"
  tab.click("Frame 2, conceded")
  tab.click("Play it again")
  expect not tab.screen().contains("point")
  win(tab, cottage)
  expect notice(tab).starts_with("Practice is over.") and not tab.screen().contains("point")
  for each_tab in [tab, open_still()] {
    for _ in 0..2 {
      expect frame_points(each_tab) == ["36", "0", "31"] and total(each_tab) == "67"
      each_tab.reload()
    }
  }
}

test "a frame's points wait for the curtain, and the others' stay" {
  set_time_limit(120s)
  tab = open_moving()
  tab.click("Frame 3")
  win(tab, note)
  tab.click("Frame 1")
  win(tab)
  always(
    () => frame_points(tab) == ["32"] and total(tab) == "32" and final_score(tab) == "",
    () => wait(1500ms),
  )
  wait(1s)
  expect final_score(tab).starts_with("You scored 36 points.")
  expect frame_points(tab) == ["36", "32"] and total(tab) == "68"
}

// The page wrote this before there were points. Frame 1 is a spare with one ball and one hint.
// Frame 2 was a strike and frame 3 a miss, and both have been played again. The creature's game is
// over.
const earlier_save: Str = embed "golden/before-points.json"

test "an earlier version's frames get their points, or 10 for a win that practice has replaced" {
  tab = open_save(earlier_save)
  expect frame_points(tab) == ["33", "10", "0"] and total(tab) == "43"
  for frame in ["Frame 1, spare", "Frame 2, strike"] {
    tab.click(frame)
    tab.click("Play it again")
    give_up(tab)
  }

  tab.reload()
  expect frame_points(tab) == ["33", "10", "0"] and total(tab) == "43"
}
