// A frame keeps the result of its first game, and any later game is practice.
import test_tabs { BrowserTab, css, wait }

import ./player {
  click, color, cottage, counts, give_up, heading, notice, open_moving, open_save, open_still,
  scores, supplies, thumbnails, win,
}

with test_tabs

test "playing a frame again leaves its strike in the strip, through reloads and in every tab" {
  (tab, other) = (open_still(), open_still())
  win(tab)
  tab.click("Play it again")
  for _ in 0..2 {
    for each_tab in [tab, other] {
      expect scores(each_tab) == ["X"] and thumbnails(each_tab) == 0
      expect each_tab.is_visible("Frame 1, strike") and supplies(each_tab) == ["26", "3"]
      expect heading(each_tab) == "Frame 1, practice"
    }

    tab.reload()
  }

  give_up(tab)
  expect notice(tab) == "Practice is over. It was a heart. Any marks that were wrong are ringed."
  expect scores(tab) == ["X"] and thumbnails(tab) == 1
  expect scores(other) == ["X"] and thumbnails(other) == 1
}

test "copying the picture after giving up leaves the miss in the strip" {
  tab = open_still()
  give_up(tab)
  tab.click("Play it again")
  win(tab)
  expect scores(tab) == ["–"] and color(tab, "B1", right: 0.35).r == 0xf0
  expect notice(tab) == "Practice is over. A heart, found with 0 balls."
}

test "the result stays in the strip while practice is acted out, and the picture waits" {
  set_time_limit(120s)
  tab = open_moving()
  give_up(tab)
  wait(3s)
  tab.click("Play it again")
  always(
    () => scores(tab) == ["–"] and thumbnails(tab) == 0,
    () => {
      click(tab, "2")
      wait(1s)
      win(tab)
      wait(1s)
    },
  )

  wait(2s)
  expect scores(tab) == ["–"] and thumbnails(tab) == 1
}

test "the next frame passes over one that's being practiced" {
  tab = open_still()
  tab.click("Frame 2")
  give_up(tab)
  tab.click("Play it again")
  click(tab, "1")
  tab.click("Frame 1")
  win(tab)
  tab.click("Next frame")
  expect heading(tab) == "Frame 3" and scores(tab) == ["X", "–"]
  tab.click("Frame 2, conceded")
  expect supplies(tab) == ["23", "2"] and heading(tab) == "Frame 2, practice"
}

test "a creature that's played again is practice, and the next one isn't" {
  tab = open_still()
  tab.click("Open lane")
  give_up(tab)
  tab.click("Play it again")
  expect heading(tab) == "Open lane, practice" and supplies(tab) == ["32", "2"]
  give_up(tab)
  expect notice(tab).starts_with("Practice is over. It was a ")
  tab.click("New creature")
  expect heading(tab) == "Open lane"
}

// Which scores the notice, the buttons, their tips and any dialog speak of.
fn scores_named(tab: BrowserTab) -> List<Str> {
  var said = tab.texts(css(".notice, .moves, dialog")).join(" ")
  for position in 1..=tab.count(css(".moves button")) {
    said.add(tab.attribute(css(".moves button:nth-child({position})"), "data-tip") else "")
  }

  ["strike", "spare", "miss"].filter(score => said.lower_ascii().contains(score))
}

// The light and dark spots of the headline above the picture.
fn headline(tab: BrowserTab) -> List<Bool> {
  List.filled_by(20, step => color(tab, "B", right: 0.1 * F64(step)).r > 128)
}

test "however practice ends, nothing speaks of a score as it does in a first game" {
  set_time_limit(120s)
  tab = open_still()
  tab.click("Give up")
  expect scores_named(tab) == ["spare", "miss"]
  tab.click("Keep playing")
  wait(1s)
  win(tab)
  expect scores_named(tab) == ["strike"]
  strike = headline(tab)
  var headlines = List<List<Bool>>()
  for way in ["no help", "a hint", "giving up"] {
    tab.click("Play it again")
    click(tab, "2")
    if way == "a hint" { tab.click("Hint") }
    if way == "giving up" { tab.click("Give up") }
    expect scores_named(tab) == []
    if way == "giving up" { tab.click("Raise the curtain") } else { win(tab) }
    expect notice(tab).starts_with("Practice") and notice(tab).contains(" heart")
    expect scores_named(tab) == [] and scores(tab) == ["X"]
    headlines.push(headline(tab))
  }

  expect headlines.all(seen => seen == headlines[0] and seen != strike)
}

// The page wrote this before there were practice games. Frame 1 is a spare, and frame 2 has had one
// ball, along row 2.
const earlier_save: Str = embed "golden/before-practice.json"

test "in an earlier version's save, a finished game is a result and any other is a first game" {
  tab = open_save(earlier_save)
  expect scores(tab) == ["/"] and heading(tab) == "Frame 2"
  expect supplies(tab) == ["23", "2"] and counts(tab) == ["3"]
  win(tab, cottage)
  expect scores(tab) == ["/", "X"]
  tab.click("Frame 1, spare")
  tab.click("Play it again")
  expect scores(tab) == ["/", "X"]
}
