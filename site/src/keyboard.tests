// These play the first frame, whose heart is drawn in player.tests.
import test_tabs { BrowserTab, css }

import ./player {
  all_squares, counts, marks_in_row, notice, open_frame, open_still, side_of, supplies, type_keys,
}

with test_tabs

fn open_focused() -> BrowserTab {
  tab = open_still()
  tab.focus(css("#stage"))
  tab
}

test "the first key only brings the cursor out, and the rest roll through its square" {
  tab = open_focused()
  type_keys(tab, "1")
  expect supplies(tab) == ["26", "3"] and tab.texts(css("#cursor")) == ["C3, blank"]
  type_keys(tab, "down 1 2 3 4")
  expect counts(tab) == ["3", "3", "2", "2"]
  expect notice(tab) == "Diagonal B5–E2 knocked over 2 pins."
}

test "the cursor stops at the edge, and Space changes its mark" {
  tab = open_focused()
  type_keys(tab, "up up up up up right right right space left space space")
  expect marks_in_row(tab, 1) == "...xP" and tab.texts(css("#cursor")) == ["D1, empty"]
}

test "keys take a hint, guess and reset, but holding one does it only once" {
  tab = open_focused()
  type_keys(tab, "g up 1")
  tab.key_down("h")
  tab.key_repeat("h")
  tab.key_up("h")
  expect marks_in_row(tab, 3) == "P...."
  type_keys(tab, "g")
  expect notice(tab).starts_with("That can't be it.")
  type_keys(tab, "r")
  expect supplies(tab) == ["25", "2"]
}

test "Space on a button presses that button, and marks nothing" {
  tab = open_focused()
  type_keys(tab, "up 1")
  tab.press_in("Reset pins", "space")
  expect supplies(tab) == ["25", "2"] and marks_in_row(tab, 3) == "....."
}

test "the cursor reaches each square of each board, and Space gives it each mark" {
  set_time_limit(240s)
  tab = open_frame(each(1, 4, 7))
  tab.focus(css("#stage"))
  type_keys(tab, "up up up up left left left")
  for name in all_squares(tab) {
    if name.starts_with("A") and name != "A1" {
      type_keys(tab, "down {"left ".repeat(side_of(tab))}")
    }

    for mark in ["a pin", "empty", "blank"] {
      tab.press("space")
      expect tab.texts(css("#cursor")) == ["{name}, {mark}"]
    }

    tab.press("right")
  }
}
