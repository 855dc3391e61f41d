import test_tabs { css, open_tab }

import ./player { click, counts, open_still }

with test_tabs

test "the page opens on a red curtain in a wooden apron" {
  tab = open_tab("/")
  width = tab.bounding_box(css("#stage")).width
  curtain = tab.color_at(css("#stage"), width / 2.0, width / 2.0)
  apron = tab.color_at(css("#stage"), width / 2.0, 4.0)
  expect curtain.r > 90 and curtain.g < 40
  expect apron.r > apron.g > apron.b > 50
}

test "the page fits a phone, and is still played by the same places" {
  tab = open_still()
  tab.resize(each(320, 390, 880), 800)
  click(tab, "2 A")
  expect counts(tab) == ["5", "1"]
  expect not tab.overflows_horizontally(css("html"))
}

test "a phone that's held sideways can show the whole stage" {
  tab = open_still()
  tab.resize(667, 375)
  expect tab.bounding_box(css("#stage")).height <= 375.0
}

test "in a narrow window, the stage doesn't cover a button that has the focus" {
  tab = open_still()
  tab.resize(390, 660)
  for _ in 0..2 {
    click(tab, "1 2 3 4 5")
    tab.click("Reset pins")
  }

  tab.focus(css(".rack:last-child li:last-child button"))
  while not tab.is_focused("Give up") { tab.press("shift+tab") }
  expect not tab.bounding_box("Give up").overlaps(tab.bounding_box(css("#stage")))
}

const windows = [
  (320, 568), (390, 660), (500, 640), (667, 375), (844, 390), (932, 400), (1280, 600),
]

test "in any window, the stage fits and covers no control that the keys reach" {
  set_time_limit(240s)
  tab = open_still()
  for _ in 0..2 {
    click(tab, "1 2 3 4 5")
    tab.click("Reset pins")
  }

  for (width, height) in windows {
    tab.resize(width, height)
    stage = tab.bounding_box(css("#stage"))
    expect stage.width <= F64(width) and stage.height <= F64(height)
    expect stage.width >= 0.7 * F64(min(width, height))
    tab.focus(css(".rack:last-child li:last-child button"))
    while not tab.is_focused(css("#stage")) {
      expect not tab.bounding_box(css(":focus")).overlaps(tab.bounding_box(css("#stage")))
      tab.press("shift+tab")
    }
  }
}

test "random clicks and reloads never break the page" {
  set_time_limit(120s)
  tab = open_still()
  click(tab, "2 C A1 B2")
  tab.run_random_steps(80)
  expect tab.count(css("#stage")) == 1
}
