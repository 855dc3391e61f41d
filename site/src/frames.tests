// The strip of frames, and going from one puzzle to another.
import test_tabs { css, wait }

import ./player {
  click, counts, give_up, heading, marks_in_row, open_still, saved_progress, scores, store,
  supplies, thumbnails, win,
}
import ./progress { Progress }

with test_tabs

test "each frame keeps its own game, even after a reload" {
  tab = open_still()
  click(tab, "1 B1")
  tab.click("Frame 2")
  expect counts(tab).is_empty() and marks_in_row(tab, 1) == "....."
  click(tab, "1")
  tab.reload()
  expect tab.texts(css("h2")) == ["Frame 2"] and counts(tab) == ["1"]
  expect supplies(tab) == ["23", "2"]
  tab.click("Frame 1")
  expect counts(tab) == ["2"] and marks_in_row(tab, 1) == ".P..."
}

test "the strip scores a frame and shows its picture only once it's over" {
  tab = open_still()
  expect thumbnails(tab) == 0
  win(tab)
  tab.click("Next frame")
  give_up(tab)
  expect scores(tab) == ["X", "–"]
  expect tab.count(css("[aria-label='Frame 1, strike'] rect")) == 16
  tab.click("Play it again")
  expect scores(tab) == ["X", "–"] and supplies(tab) == ["24", "2"]
}

test "the open lane keeps its creature until a new one is asked for" {
  tab = open_still()
  tab.click("Open lane")
  click(tab, "C3")
  tab.click("Frame 1")
  tab.click("Open lane")
  expect tab.texts(css("h2")) == ["Open lane"] and tab.is_enabled("Guess")
  give_up(tab)
  tab.click("New creature")
  expect tab.is_disabled("Guess")
}

test "once every frame is over, a frame leads on to the creature that's half played" {
  var progress = Progress()
  for number in 1..=10 { progress.play(:frame(number), game => game.concede()) }
  tab = open_still()
  store(tab, progress)
  tab.click("Open lane")
  click(tab, "1 2 3")
  tab.click("Frame 3, conceded")
  tab.click(css(".moves .primary"))
  expect tab.texts(css("h2")) == ["Open lane"] and supplies(tab) == ["29", "2"]
}

test "nine endings lead to the next frame, and the tenth back to the creature that was begun" {
  set_time_limit(120s)
  tab = open_still()
  tab.click("Open lane")
  click(tab, "1")
  begun = saved_progress(tab).current
  tab.click("Frame 1")
  for number in 1..=10 {
    expect heading(tab) == "Frame {number}"
    give_up(tab)
    wait(1s)
    tab.click(if number < 10 { "Next frame" } else { "Back to your creature" })
    wait(1s)
  }

  expect saved_progress(tab).current == begun
  expect heading(tab) == "Open lane" and supplies(tab) == ["31", "2"]
}
