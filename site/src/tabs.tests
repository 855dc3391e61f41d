// All of a browser's tabs show the same game, and one that has missed a save makes no move.
import test_tabs { BrowserTab, css, wait }

import ./helpers { at, line }
import ./player {
  click, counts, frame_points, is_ringed, marked, marks_in_row, notice, open_still,
  open_upright_phone, point, saved_progress, scores, slide, store, supplies, tap, touch, win,
}
import ./progress { Progress }

with test_tabs

test "two tabs spend from the same balls" {
  (first, second) = (open_still(), open_still())
  click(first, "2")
  click(second, "C")
  click(first, "3")
  expect counts(first) == ["5", "3", "4"] and counts(second) == ["5", "3", "4"]
  expect supplies(second) == ["23", "3"]
}

test "another tab's save drops this tab's aim" {
  (tab, other) = (open_upright_phone(), open_still())
  tap(tab, "5")
  expect is_ringed(tab, "C5")
  click(other, "A1")
  expect marked(tab) == "A1:P" and not is_ringed(tab, "C5")
  tap(tab, "5")
  expect notice(tab) == "Tap again to roll along row 5." and supplies(tab) == ["26", "3"]
}

test "another tab's save ends this tab's drag" {
  (tab, other) = (open_still(), open_still())
  point(tab, "A4")
  tab.pointer_down()
  point(tab, "B4")
  click(other, "A1")
  point(tab, "E4")
  tab.pointer_up()
  expect marked(tab) == "A1:P A4:P B4:P"
}

test "another tab's save leaves the keys' cursor, unless it opens another puzzle" {
  tab = open_still()
  tab.press_in(css("#stage"), "up")
  var progress = Progress()
  progress.play(:frame(1), game => game.mark(at("C3"), :pin))
  store(tab, progress)
  expect tab.texts(css("#cursor")) == ["C3, a pin"]
  progress.open(:frame(2))
  store(tab, progress)
  expect tab.texts(css("#cursor")).join("") == ""
}

test "a question about giving up that's left open ends the practice that another tab began" {
  (tab, other) = (open_still(), open_still())
  tab.click("Give up")
  win(other)
  wait(1s)
  other.click("Play it again")
  click(other, "2")
  tab.click("Raise the curtain")
  expect notice(tab).starts_with("Practice is over.")
  expect scores(tab) == ["X"] and frame_points(tab) == ["36"]
}

test "a tab that missed another's moves can't wipe that game by playing its own again" {
  tab = open_still()
  win(tab)
  var progress = saved_progress(tab)
  progress.open(:frame(2))
  progress.play(:frame(2), game => game.roll(line(:row, "A1")))
  store(tab, progress, is_heard: false)
  tab.click("Play it again")
  tab.click("Frame 2")
  expect counts(tab) == ["1"]
}

test "a tab that missed another's change of frame spends no ball in that frame" {
  tab = open_still()
  var progress = Progress()
  progress.open(:frame(2))
  store(tab, progress, is_heard: false)
  click(tab, "3")
  expect notice(tab).starts_with("Another tab has played since")
  tab.click("Frame 2")
  expect supplies(tab) == ["24", "2"]
}

test "in a tab that's behind, a click that slips marks nothing" {
  tab = open_still()
  var progress = Progress()
  progress.play(:frame(1), game => game.mark(at("A1"), :gap))
  store(tab, progress, is_heard: false)
  point(tab, "C3")
  tab.pointer_down()
  point(tab, "C3", right: 0.02)
  tab.pointer_up()
  expect notice(tab).starts_with("Another tab has played since")
  expect marks_in_row(tab, 3) == "....." and saved_progress(tab) == progress
}

type Missed = another_frame | a_roll | a_mark | the_ending

fn miss(edit progress: Progress, missed: Missed) {
  match missed {
    :another_frame => {
      progress.open(:frame(2))
      progress.play(:frame(2), game => game.roll(line(:row, "A3")))
    }
    :a_roll => progress.play(:frame(1), game => game.roll(line(:row, "A3")))
    :a_mark => progress.play(:frame(1), game => game.mark(at("A1"), :pin))
    :the_ending => progress.play(:frame(1), game => game.concede())
  }
}

// What the page shows of the game in hand.
fn game_shown(tab: BrowserTab) -> List<Text> {
  tab.texts(css("h2, .supplies dd, .count-box b, .frames b")) + [marks_in_row(tab, 1)]
}

test "any move in a tab that's behind changes nothing, and brings the tab up to date" {
  set_time_limit(240s)
  missed = Missed.all[each(0..Missed.all.size)]
  tab = open_still()
  click(tab, "2 A2 B2 C2 D2 E2 E2")
  before = saved_progress(tab)
  var after = copy before
  miss(edit after, missed)
  store(tab, after)
  expected = game_shown(tab)
  for move in ["4", "C1", "Reset pins", "Hint", "Guess", "Give up"] {
    store(tab, before)
    store(tab, after, is_heard: false)
    if move.size <= 2 { click(tab, move) } else { tab.click(move) }
    if move == "Give up" { tab.click("Raise the curtain") }
    expect (move, saved_progress(tab) == after) == (move, true)
    expect (move, game_shown(tab)) == (move, expected)
  }
}

test "a drag does no more once it meets a save that the tab has missed" {
  set_time_limit(240s)
  (missed, is_finger) = (Missed.all[each(0..Missed.all.size)], each(false, true))
  tab = open_still()
  for missed_at in 0..2 {
    store(tab, Progress())
    var after = Progress()
    for step, name in ["A4", "C4", "E4"] {
      if step == missed_at {
        after = saved_progress(tab)
        miss(edit after, missed)
        store(tab, after, is_heard: false)
      }

      if not is_finger {
        point(tab, name)
        if step == 0 { tab.pointer_down() }
      } else if step == 0 {
        touch(tab, name)
      } else {
        slide(tab, name)
      }
    }

    if is_finger { tab.finger_up() } else { tab.pointer_up() }
    expect (missed_at, saved_progress(tab) == after) == (missed_at, true)
  }
}
