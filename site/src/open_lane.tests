// The open lane's card, as the page shows it.
import test_tabs { BrowserTab, wait }

import ./helpers { win_at_once }
import ./player {
  card, click, give_up, heading, open_moving, open_save, open_still, pins_in_hand, saved_progress,
  store, total, win,
}
import ./progress { Progress }

with test_tabs

fn give_up_on_new(tab: BrowserTab) {
  tab.click("New creature")
  give_up(tab)
}

test "ten creatures make a card, practice adds nothing to it, and the best one is kept" {
  set_time_limit(240s)
  tab = open_still()
  expect card(tab) == ""
  tab.click("Open lane")
  expect card(tab) == "Creature 1 of 10, Card total 0"
  click(tab, "1 2 3 4 5 6 A B C D E F")
  for _ in 0..2 {
    win(tab, pins_in_hand(tab))
    expect card(tab) == "Creature 1 of 10, Card total 30"
    tab.click("Play it again")
    expect card(tab) == "Creature 1 of 10, Card total 30"
  }

  give_up(tab)
  for place in 2..=10 {
    tab.click("New creature")
    expect card(tab) == "Creature {place} of 10, Card total 30"
    give_up(tab)
  }

  expect card(tab) == "Creature 10 of 10, Card total 30, Best card 30" and total(tab) == "0"
  tab.click("New creature")
  expect card(tab) == "Creature 1 of 10, Card total 0, Best card 30"
  give_up(tab)
  for _ in 2..=10 { give_up_on_new(tab) }
  tab.reload()
  expect card(tab) == "Creature 10 of 10, Card total 0, Best card 30" and total(tab) == "0"
}

// Nine creatures have scored 42 each, and the tenth is in hand.
fn at_the_tenth() -> Progress {
  var progress = Progress()
  for seed in 11..=19 { win_at_once(edit progress, :creature(u32(seed))) }
  progress.open(:creature(1))
  progress
}

test "the card's total and its best wait for the curtain" {
  set_time_limit(120s)
  tab = open_moving()
  store(tab, at_the_tenth())
  win(tab, pins_in_hand(tab))
  always(() => card(tab) == "Creature 10 of 10, Card total 378", () => wait(1500ms))
  wait(1s)
  expect card(tab) == "Creature 10 of 10, Card total 420, Best card 420"
}

// The page wrote this before there were points, and its creature has been given up on.
const earlier_save: Str = embed "golden/before-points.json"

test "an earlier version's creature isn't on the card if its first game is over" {
  tab = open_save(earlier_save)
  expect card(tab) == "A new creature starts the card, Card total 0"
  if each(false, true) {
    tab.click("Play it again")
    win(tab, pins_in_hand(tab))
    expect card(tab) == "A new creature starts the card, Card total 0"
  }

  tab.click("New creature")
  expect card(tab) == "Creature 1 of 10, Card total 0"
}

test "an earlier version's creature is the first of ten if its first game is on" {
  tab = open_save(earlier_save.replace(`,"outcome":"conceded"}]]`, "}]]"))
  expect card(tab) == "Creature 1 of 10, Card total 0"
  win(tab, pins_in_hand(tab))
  expect card(tab) == "Creature 1 of 10, Card total 41"
}

test "a creature counts once, though two tabs are both asking whether to give it up" {
  (tab, other) = (open_still(), open_still())
  tab.click("Open lane")
  tab.click("Give up")
  give_up(other)
  moves_on = each(false, true)
  if moves_on { other.click("New creature") }
  tab.click("Raise the curtain")
  expect saved_progress(tab).creature_points == [0]
  expect card(tab) == "Creature {if moves_on { 2 } else { 1 }} of 10, Card total 0"
}

test "a tab that's behind doesn't bring back a creature that has been scored and replaced" {
  var progress = at_the_tenth()
  progress.open(:frame(1))
  tab = open_still()
  store(tab, progress)
  for seed in [1, 2] {
    progress.open(:creature(u32(seed)))
    progress.play(:creature(u32(seed)), game => game.concede())
  }

  store(tab, progress, is_heard: false)
  tab.click("Open lane")
  expect saved_progress(tab) == progress and heading(tab) == "Open lane"
  expect card(tab) == "Creature 1 of 10, Card total 0, Best card 378"
}
