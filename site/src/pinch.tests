// Two fingers on the stage together mark and roll nothing.
import test_tabs { BrowserTab }

import ./player { marked, notice, open_phone, slide, supplies, tap, touch }

with test_tabs

fn pinch(tab: BrowserTab, from: (Str, Str), to: (Str, Str)) {
  touch(tab, from.0)
  touch(tab, from.1, finger: 2)
  slide(tab, to.0)
  slide(tab, to.1, finger: 2)
  tab.finger_up()
  tab.finger_up(finger: 2)
}

test "a pinch leaves the marks as they were, and rolls no ball" {
  set_time_limit(120s)
  tab = open_phone()
  tab.resize(390, 844)
  tap(tab, "A3")
  pinch(tab, ("B2", "D4"), ("A1", "E5"))
  expect marked(tab) == "A3:P"
  tab.reload()
  expect marked(tab) == "A3:P"
  pinch(tab, ("A3", "C3"), ("A1", "E5"))
  expect marked(tab) == "A3:P"
  tap(tab, "2")
  expect notice(tab) == "Tap again to roll along row 2."
  touch(tab, "2")
  touch(tab, "C5", finger: 2)
  for finger in each([1, 2], [2, 1]) { tab.finger_up(finger: finger) }
  expect marked(tab) == "A3:P" and supplies(tab) == ["26", "3"]
}

test "a drag keeps its marks when a second finger lands, and makes no more" {
  set_time_limit(120s)
  tab = open_phone()
  tab.resize(390, 844)
  touch(tab, "A2")
  slide(tab, "C2")
  touch(tab, "E5", finger: 2)
  slide(tab, "E2")
  tab.finger_up()
  tab.finger_up(finger: 2)
  expect marked(tab) == "A2:P B2:P C2:P"
  tap(tab, "D4")
  expect marked(tab) == "A2:P B2:P C2:P D4:P"
}
