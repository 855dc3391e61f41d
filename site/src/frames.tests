import test_tabs { BrowserTab, css }

import ./helpers { at, line }
import ./player {
  click, counts, give_up, marks_in_row, notice, open_still, point, saved_progress, saved_text,
  scores, slide, store, store_text, supplies, thumbnails, touch, win,
}
import ./progress { Progress }

with test_tabs

test "each frame keeps its own game, even after a reload" {
  tab = open_still()
  click(tab, "1 B1")
  tab.click("Frame 2")
  expect counts(tab).is_empty() and marks_in_row(tab, 1) == "....."
  click(tab, "1")
  tab.reload()
  expect tab.texts(css("h2")) == ["Frame 2"] and counts(tab) == ["1"]
  expect supplies(tab) == ["23", "2"]
  tab.click("Frame 1")
  expect counts(tab) == ["2"] and marks_in_row(tab, 1) == ".P..."
}

test "the strip scores a frame and shows its picture only once it's over" {
  tab = open_still()
  expect thumbnails(tab) == 0
  win(tab)
  tab.click("Next frame")
  give_up(tab)
  expect scores(tab) == ["X", "–"]
  expect tab.count(css("[aria-label='Frame 1, strike'] rect")) == 16
  tab.click("Play it again")
  expect scores(tab) == ["X", "–"] and supplies(tab) == ["24", "2"]
}

test "the open lane keeps its creature until a new one is asked for" {
  tab = open_still()
  tab.click("Open lane")
  click(tab, "C3")
  tab.click("Frame 1")
  tab.click("Open lane")
  expect tab.texts(css("h2")) == ["Open lane"] and tab.is_enabled("Guess")
  give_up(tab)
  tab.click("New creature")
  expect tab.is_disabled("Guess")
}

test "once every frame is over, a frame leads on to the creature that's half played" {
  var progress = Progress()
  for number in 1..=10 { progress.play(:frame(number), game => game.concede()) }
  tab = open_still()
  store(tab, progress)
  tab.click("Open lane")
  click(tab, "1 2 3")
  tab.click("Frame 3, conceded")
  tab.click(css(".moves .primary"))
  expect tab.texts(css("h2")) == ["Open lane"] and supplies(tab) == ["29", "2"]
}

test "a tab that missed another's moves can't wipe that game by playing its own again" {
  tab = open_still()
  win(tab)
  var progress = saved_progress(tab)
  progress.open(:frame(2))
  progress.play(:frame(2), game => game.roll(line(:row, "A1")))
  store(tab, progress, is_heard: false)
  tab.click("Play it again")
  tab.click("Frame 2")
  expect counts(tab) == ["1"]
}

test "a tab that missed another's change of frame spends no ball in that frame" {
  tab = open_still()
  var progress = Progress()
  progress.open(:frame(2))
  store(tab, progress, is_heard: false)
  click(tab, "3")
  expect notice(tab).starts_with("Another tab has played since")
  tab.click("Frame 2")
  expect supplies(tab) == ["24", "2"]
}

test "in a tab that's behind, a click that slips marks nothing" {
  tab = open_still()
  var progress = Progress()
  progress.play(:frame(1), game => game.mark(at("A1"), :gap))
  store(tab, progress, is_heard: false)
  point(tab, "C3")
  tab.pointer_down()
  point(tab, "C3", right: 0.02)
  tab.pointer_up()
  expect notice(tab).starts_with("Another tab has played since")
  expect marks_in_row(tab, 3) == "....." and saved_progress(tab) == progress
}

type Missed = another_frame | a_roll | a_mark | the_ending

fn miss(edit progress: Progress, missed: Missed) {
  match missed {
    :another_frame => {
      progress.open(:frame(2))
      progress.play(:frame(2), game => game.roll(line(:row, "A3")))
    }
    :a_roll => progress.play(:frame(1), game => game.roll(line(:row, "A3")))
    :a_mark => progress.play(:frame(1), game => game.mark(at("A1"), :pin))
    :the_ending => progress.play(:frame(1), game => game.concede())
  }
}

// What the page shows of the game in hand.
fn game_shown(tab: BrowserTab) -> List<Text> {
  tab.texts(css("h2, .supplies dd, .count-box b, .frames b")) + [marks_in_row(tab, 1)]
}

test "any move in a tab that's behind changes nothing, and brings the tab up to date" {
  set_time_limit(240s)
  missed = Missed.all[each(0..Missed.all.size)]
  tab = open_still()
  click(tab, "2 A2 B2 C2 D2 E2 E2")
  before = saved_progress(tab)
  var after = copy before
  miss(edit after, missed)
  store(tab, after)
  expected = game_shown(tab)
  for move in ["4", "C1", "Reset pins", "Hint", "Guess", "Give up"] {
    store(tab, before)
    store(tab, after, is_heard: false)
    if move.size <= 2 { click(tab, move) } else { tab.click(move) }
    if move == "Give up" { tab.click("Raise the curtain") }
    expect (move, saved_progress(tab) == after) == (move, true)
    expect (move, game_shown(tab)) == (move, expected)
  }
}

test "a drag does no more once it meets a save that the tab has missed" {
  set_time_limit(240s)
  (missed, is_finger) = (Missed.all[each(0..Missed.all.size)], each(false, true))
  tab = open_still()
  for missed_at in 0..2 {
    store(tab, Progress())
    var after = Progress()
    for step, name in ["A4", "C4", "E4"] {
      if step == missed_at {
        after = saved_progress(tab)
        miss(edit after, missed)
        store(tab, after, is_heard: false)
      }

      if not is_finger {
        point(tab, name)
        if step == 0 { tab.pointer_down() }
      } else if step == 0 {
        touch(tab, name)
      } else {
        slide(tab, name)
      }
    }

    if is_finger { tab.finger_up() } else { tab.pointer_up() }
    expect (missed_at, saved_progress(tab) == after) == (missed_at, true)
  }
}

test "two tabs spend from the same balls" {
  (first, second) = (open_still(), open_still())
  click(first, "2")
  click(second, "C")
  click(first, "3")
  expect counts(first) == ["5", "3", "4"] and counts(second) == ["5", "3", "4"]
  expect supplies(second) == ["23", "3"]
}

test "a saved count that the picture doesn't fit is never shown" {
  tab = open_still()
  click(tab, "2")
  saved = saved_text(tab) else panic("nothing was saved")
  expect saved.contains(`"count":5`)
  store_text(tab, saved.replace(`"count":5`, `"count":4`))
  expect counts(tab) == ["5"]
  tab.reload()
  expect counts(tab).is_empty() and supplies(tab) == ["26", "3"]
}

test "the game goes on when nothing can be saved" {
  tab = open_still()
  tab.set_storage_full(true)
  click(tab, "2 C")
  expect notice(tab) == "Column C knocked over 3 pins."
}

test "no move is lost while the storage is full for a time" {
  tab = open_still()
  click(tab, "2")
  tab.set_storage_full(true)
  click(tab, "C 3")
  tab.set_storage_full(false)
  click(tab, "4")
  tab.reload()
  expect counts(tab) == ["5", "3", "4", "2"]
}

test "the game goes on after something unreadable is saved over it" {
  tab = open_still()
  click(tab, "2")
  store_text(tab, "nonsense", is_heard: each(true, false))
  click(tab, "C")
  expect counts(tab) == ["5", "3"]
}
