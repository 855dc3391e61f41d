// A frame keeps the result of its first game, and any later game is practice.
import test_tabs { BrowserTab, css, open_tab, wait }

import ./player { click, heart, open_still, supplies }

with test_tabs

fn scores(tab: BrowserTab) -> List<Text> { tab.texts(css(".frames b")) }

fn pictures(tab: BrowserTab) -> Int { tab.count(css(".frames svg.face")) }

fn win(tab: BrowserTab, pins: Str = heart) {
  click(tab, pins)
  tab.click("Guess")
}

fn give_up(tab: BrowserTab) {
  tab.click("Give up")
  tab.click("Raise the curtain")
}

test "playing a frame again leaves its strike in the strip, through reloads and in every tab" {
  (tab, other) = (open_still(), open_still())
  win(tab)
  tab.click("Play it again")
  for _ in 0..2 {
    for each_tab in [tab, other] {
      expect scores(each_tab) == ["X"] and pictures(each_tab) == 0
      expect each_tab.is_visible("Frame 1, strike") and supplies(each_tab) == ["26", "3"]
    }

    tab.reload()
  }

  give_up(tab)
  expect scores(tab) == ["X"] and pictures(tab) == 1
  expect scores(other) == ["X"] and pictures(other) == 1
}

test "copying the picture after giving up leaves the miss in the strip" {
  tab = open_still()
  give_up(tab)
  tab.click("Play it again")
  win(tab)
  expect scores(tab) == ["–"]
}

test "the result stays in the strip while practice is acted out, and the picture waits" {
  tab = open_tab("/")
  tab.set_frame_rate(10)
  give_up(tab)
  wait(3s)
  tab.click("Play it again")
  always(
    () => scores(tab) == ["–"] and pictures(tab) == 0,
    () => {
      click(tab, "2")
      wait(1s)
      win(tab)
      wait(1s)
    },
  )

  wait(2s)
  expect scores(tab) == ["–"] and pictures(tab) == 1
}

test "the next frame passes over one that's being practiced" {
  tab = open_still()
  tab.click("Frame 2")
  give_up(tab)
  tab.click("Play it again")
  click(tab, "1")
  tab.click("Frame 1")
  win(tab)
  tab.click("Next frame")
  expect tab.texts(css("h2")) == ["Frame 3"] and scores(tab) == ["X", "–"]
  tab.click("Frame 2, conceded")
  expect supplies(tab) == ["23", "2"]
}

// The page wrote this before there were practice games. Frame 1 is a spare, and frame 2 has had one
// ball, along row 2.
const earlier_save: Str = embed "golden/before-practice.json"
const house = "C1 B2 C2 D2 A3 B3 C3 D3 E3 A4 B4 D4 E4 A5 B5 D5 E5"

test "in an earlier version's save, a finished game is a result and any other is a first game" {
  tab = open_still()
  tab.store(:local, "bowling-behind-the-curtain", earlier_save)
  tab.reload()
  expect scores(tab) == ["/"] and tab.texts(css("h2")) == ["Frame 2"]
  expect supplies(tab) == ["23", "2"] and tab.texts(css(".count-box b")) == ["3"]
  win(tab, house)
  expect scores(tab) == ["/", "X"]
  tab.click("Frame 1, spare")
  tab.click("Play it again")
  expect scores(tab) == ["/", "X"]
}
