// What the player was pointing at doesn't outlast the game.
import test_tabs { BrowserTab, TestColor, css }

import ./player { color, heart, notice, open_phone, tap }

with test_tabs

// The canvas where an aim at row 5 would put its ball, its dotted line and its rings.
fn along_row_5(tab: BrowserTab) -> List<TestColor> {
  var spots: List<TestColor> = [color(tab, "5", right: -0.2, down: 0.1)]
  for step in 0..10 { spots.push(color(tab, "C5", right: 0.1 * F64(step))) }
  spots
}

fn outline_of_c5(tab: BrowserTab) -> TestColor { color(tab, "C5", right: 0.45) }

fn open_upright_phone() -> BrowserTab {
  tab = open_phone()
  tab.resize(390, 844)
  tab
}

test "an aim that's left at giving up isn't drawn in the house's game, or in practice" {
  set_time_limit(120s)
  tab = open_upright_phone()
  bare = along_row_5(tab)
  tap(tab, "5")
  expect along_row_5(tab) != bare
  for label in ["Give up", "Raise the curtain", "Watch the house", "Next"] { tab.tap(label) }
  expect notice(tab).starts_with("Row 1 knocked over 2 pins.") and along_row_5(tab) == bare
  for label in ["Back to my game", "Play it again"] { tab.tap(label) }
  expect along_row_5(tab) == bare
}

test "the square that was tapped last isn't outlined in the house's game, and lights no box" {
  set_time_limit(120s)
  tab = open_upright_phone()
  for label in ["Give up", "Raise the curtain", "Play it again"] { tab.tap(label) }
  tap(tab, "5 5 {heart}")
  expect outline_of_c5(tab).b > 190 and tab.count(css(".touched")) == 1
  tab.tap("Guess")
  expect tab.count(css(".touched")) == 0
  tab.tap("Watch the house")
  while tab.is_enabled("Next") {
    expect outline_of_c5(tab).b < 190
    tab.tap("Next")
    expect tab.count(css(".touched")) == 0
  }
}
