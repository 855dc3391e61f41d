// A frame keeps the result of its first game, and any later game is practice.
import test_tabs { BrowserTab, css }

import ./player { click, heart, open_still }

with test_tabs

fn scores(tab: BrowserTab) -> List<Text> { tab.texts(css(".frames b")) }

fn win(tab: BrowserTab, pins: Str = heart) {
  click(tab, pins)
  tab.click("Guess")
}

fn give_up(tab: BrowserTab) {
  tab.click("Give up")
  tab.click("Raise the curtain")
}

test "playing a frame again leaves its strike in the strip" {
  tab = open_still()
  win(tab)
  tab.click("Play it again")
  expect scores(tab) == ["X"]
}

test "copying the picture after giving up leaves the miss in the strip" {
  tab = open_still()
  give_up(tab)
  tab.click("Play it again")
  win(tab)
  expect scores(tab) == ["–"]
}
