// Two fingers on the stage together mark and roll nothing.
import random
import test_tabs { BrowserTab }

import ./game { Game }
import ./helpers { at, creature, in_the_lane, line }
import ./player {
  marked, marks_in_row, notice, open_phone, open_upright_phone, saved_progress, slide, store,
  supplies, tap, touch,
}
import ./progress { Progress }

with test_tabs

fn pinch(tab: BrowserTab, from: (Str, Str), to: (Str, Str)) {
  touch(tab, from.0)
  touch(tab, from.1, finger: 2)
  slide(tab, to.0)
  slide(tab, to.1, finger: 2)
  tab.finger_up()
  tab.finger_up(finger: 2)
}

test "a pinch leaves the marks as they were, and rolls no ball" {
  set_time_limit(120s)
  tab = open_upright_phone()
  tap(tab, "A3")
  pinch(tab, ("B2", "D4"), ("A1", "E5"))
  expect marked(tab) == "A3:P"
  tab.reload()
  expect marked(tab) == "A3:P"
  pinch(tab, ("A3", "C3"), ("A1", "E5"))
  expect marked(tab) == "A3:P"
  tap(tab, "2")
  expect notice(tab) == "Tap again to roll along row 2."
  touch(tab, "2")
  touch(tab, "C5", finger: 2)
  for finger in each([1, 2], [2, 1]) { tab.finger_up(finger: finger) }
  expect marked(tab) == "A3:P" and supplies(tab) == ["26", "3"]
}

test "a tap is taken back when a second finger lands, and its finger marks no more" {
  tab = open_phone()
  touch(tab, "A2")
  touch(tab, "E2", finger: 2)
  slide(tab, "A3")
  expect marks_in_row(tab, 2) == "....." and marks_in_row(tab, 3) == "....."
}

test "a drag keeps its marks when a second finger lands, and makes no more" {
  set_time_limit(120s)
  tab = open_upright_phone()
  touch(tab, "A2")
  slide(tab, "C2")
  touch(tab, "E5", finger: 2)
  slide(tab, "E2")
  tab.finger_up()
  tab.finger_up(finger: 2)
  expect marked(tab) == "A2:P B2:P C2:P"
  tap(tab, "D4")
  expect marked(tab) == "A2:P B2:P C2:P D4:P"
}

// Row 1 has every kind of mark, and A1's is gold.
fn some_marks(is_mirroring: Bool) -> Progress {
  var progress = in_the_lane(is_mirroring: is_mirroring)
  progress.play(creature, game => game.roll(line(:rising, "A1")))
  _ = progress.play(creature, game => game.take_hint())
  progress.mark(creature, at("B1"), :pin)
  progress.mark(creature, at("E1"), :gap)
  progress
}

fn saved_game(tab: BrowserTab) -> Game { saved_progress(tab).game(creature) }

// Row 1's arrow, and then its squares.
const places = ["1", "A1", "B1", "C1", "D1", "E1", "F1", "G1"]

test "whatever several fingers do, only a drag that came before the second one counts" {
  set_time_limit(240s)
  (is_mirroring, seed) = each((false, 1), (true, 2), (true, 3))
  (tab, start) = (open_phone(), some_marks(is_mirroring))
  var rng = random.new(u32(seed))
  for first in 0..2 * places.size {
    store(tab, start)
    if first % 2 == 0 { tap(tab, "1") }

    // The first finger may wobble, wander off the curtain, or drag away and come back.
    landing = first / 2
    var has_dragged = false
    touch(tab, places[landing])
    for _ in 0..rng.below(3) {
      place = if rng.below(2) == 0 { landing } else { rng.below(places.size) }
      slide(tab, places[place])
      if max(place, 1) != max(landing, 1) { has_dragged = true }
    }

    expected = if has_dragged { saved_game(tab) } else { start.game(creature) }
    touch(tab, places[rng.below(places.size)], finger: 2)
    var down: List<Int> = [1, 2]
    while not down.is_empty() {
      (finger, place) = (1 + rng.below(3), places[rng.below(places.size)])
      if not down.has(finger) {
        touch(tab, place, finger: finger)
        down.push(finger)
      } else if rng.below(4) == 0 {
        slide(tab, place, finger: finger)
      } else if rng.below(12) == 0 {
        tab.cancel_touch()
        down.clear()
      } else {
        tab.finger_up(finger: finger)
        down.retain(other => other != finger)
      }

      expect saved_game(tab) == expected and not notice(tab).starts_with("Tap again")
    }

    tap(tab, "D5")
    expect saved_game(tab).marks[at("D5")] == :pin
  }
}
