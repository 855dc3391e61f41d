import test_tabs { css, open_tab }

with test_tabs

test "the page opens on a red curtain in a wooden apron" {
  tab = open_tab("/")
  width = tab.bounding_box(css("#stage")).width
  curtain = tab.color_at(css("#stage"), width / 2.0, width / 2.0)
  apron = tab.color_at(css("#stage"), width / 2.0, 4.0)
  expect curtain.r > 90 and curtain.g < 40
  expect apron.r > apron.g > apron.b > 50
}
