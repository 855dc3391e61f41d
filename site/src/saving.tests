// What the page does when its save is damaged, or its storage is full.
import test_tabs

import ./player {
  click, counts, heading, notice, open_still, saved_text, scores, store_text, supplies, total, win,
}

with test_tabs

test "a saved count that the picture doesn't fit is never shown" {
  tab = open_still()
  click(tab, "2")
  saved = saved_text(tab) else panic("nothing was saved")
  expect saved.contains(`"count":5`)
  store_text(tab, saved.replace(`"count":5`, `"count":4`))
  expect counts(tab) == ["5"]
  tab.reload()
  expect counts(tab).is_empty() and supplies(tab) == ["26", "3"]
}

test "one damaged game starts them all afresh" {
  tab = open_still()
  win(tab)
  expect total(tab) == "36"
  tab.click("Frame 2")
  click(tab, "2")
  expect counts(tab) == ["3"]
  saved = saved_text(tab) else panic("nothing was saved")
  store_text(tab, saved.replace(`"count":3`, `"count":2`))
  tab.reload()
  expect heading(tab) == "Frame 1" and supplies(tab) == ["26", "3"]
  expect scores(tab) == [] and total(tab) == "0"
}

test "the game goes on when nothing can be saved" {
  tab = open_still()
  tab.set_storage_full(true)
  click(tab, "2 C")
  expect notice(tab) == "Column C knocked over 3 pins."
}

test "no move is lost while the storage is full for a time" {
  tab = open_still()
  click(tab, "2")
  tab.set_storage_full(true)
  click(tab, "C 3")
  tab.set_storage_full(false)
  click(tab, "4")
  tab.reload()
  expect counts(tab) == ["5", "3", "4", "2"]
}

test "the game goes on after something unreadable is saved over it" {
  tab = open_still()
  click(tab, "2")
  store_text(tab, "nonsense", is_heard: each(true, false))
  click(tab, "C")
  expect counts(tab) == ["5", "3"]
}
