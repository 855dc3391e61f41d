import test_tabs { css, open_tab }

import ./player { click, counts, heading, notice, open_still, point, supplies }

with test_tabs

test "the page opens on a red curtain in a wooden apron" {
  tab = open_tab("/")
  width = tab.bounding_box(css("#stage")).width
  curtain = tab.color_at(css("#stage"), width / 2.0, width / 2.0)
  apron = tab.color_at(css("#stage"), width / 2.0, 4.0)
  expect curtain.r > 90 and curtain.g < 40
  expect apron.r > apron.g > apron.b > 50
}

test "README.md's example runs as shown" {
  tab = open_still()
  expect heading(tab) == "Frame 1" and supplies(tab) == ["26", "3"]
  click(tab, "2")
  expect notice(tab) == "Row 2 knocked over 5 pins."
  point(tab, "A2")
  tab.pointer_down()
  point(tab, "E2")
  tab.pointer_up()
  expect counts(tab, ".met") == ["5"]
  click(tab, "A")
  expect notice(tab) == "Column A knocked over 1 pin."
  tab.click("Reset pins")
  click(tab, "A")
  expect notice(tab) == "Column A knocked over 2 pins."
  click(tab, "3")
  expect notice(tab) == "Row 3 knocked over 4 pins."
  tab.click("Hint")
  expect notice(tab) == "B3 must be a pin, because of roll 4."
}

test "random clicks and reloads never break the page" {
  set_time_limit(120s)
  tab = open_still()
  click(tab, "2 C A1 B2")
  tab.run_random_steps(80)
  expect tab.count(css("#stage")) == 1
}
