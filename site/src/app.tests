import test_tabs { css, open_tab }

import ./player { click, open_still }

with test_tabs

test "the page opens on a red curtain in a wooden apron" {
  tab = open_tab("/")
  width = tab.bounding_box(css("#stage")).width
  curtain = tab.color_at(css("#stage"), width / 2.0, width / 2.0)
  apron = tab.color_at(css("#stage"), width / 2.0, 4.0)
  expect curtain.r > 90 and curtain.g < 40
  expect apron.r > apron.g > apron.b > 50
}

test "random clicks and reloads never break the page" {
  set_time_limit(120s)
  tab = open_still()
  click(tab, "2 C A1 B2")
  tab.run_random_steps(80)
  expect tab.count(css("#stage")) == 1
}
