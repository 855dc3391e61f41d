// Every number that's shown for a roll is its count. These tests read the canvas by its pixels.
import test_tabs { BrowserTab, becomes_true, css, wait }

import ./helpers { random_game }
import ./pictures { Puzzle }
import ./placing { placed }
import ./player {
  click, counts, heart, name_at, notice, open_moving, open_still, pixels, side_of, store,
}
import ./progress { Progress }

with test_tabs

// The digits from 0 to 7 in DejaVu Sans Bold. A # is ink, and a ? is too near an edge to tell.
const digit_shapes = """
  ?#####? ?####.. #####?? ######? ..?###? ?#####? ??####? #######
  ?#?.?#? ???##.. ????##? ?????#? ..?###? ?#????? ?#??.?? ????##?
  ##..?## ..?##.. ....?## ....?#? .?#?##? ?#???.. ?#???.. ...?##?
  ##...## ..?##.. ...??#? .???#?? ?#??##? ?####?? ##?##?? ...?#?.
  ##...## ..?##.. ...?#?? .?###?? ??.?##? ????##? ###??## ..??#?.
  ##...## ..?##.. ..?#??. ..??##? #???##? ....?## ##?..## ..?##..
  ##?.?## ..?##.. ??#??.. ....?## ####### ....?## ?#?..## ..?#?..
  ?#???#? ???##?? ?##???? ?????#? ????##? ????##? ?#???## .?#??..
  ??###?? ?###### ####### #####?? ...?##? #####?? ??####? .?#?...
  """

// A digit has to be many pixels high to be read.
fn sharpened(tab: BrowserTab) -> BrowserTab {
  tab.resize(1280, 800, pixel_ratio: 3.0)
  tab.reload()
  tab
}

// Reads the digit that's centered near a square, given the height of its font in squares.
fn digit_at(tab: BrowserTab, square: Str, right: F64, down: F64, height: F64) -> Int? {
  (x, y) = pixels(tab, square, right: right, down: down)
  step = 0.075 * (pixels(tab, square, right: right + height).0 - x)
  var misfits = [0; 8]
  for row, shapes in digit_shapes.lines() {
    for column in 0..7 {
      spot = tab.color_at(css("#stage"), x + F64(column - 3) * step, y + F64(row - 4) * step)
      opposite: u8 = if spot.g < 110 { '.' } else { '#' }
      for digit in 0..8 {
        if shapes[digit * 8 + column] == opposite { misfits[digit] += 1 }
      }
    }
  }

  if misfits.count(misfit => misfit <= 2) != 1 { return none }
  misfits.find_where(misfit => misfit <= 2)
}

fn badge(tab: BrowserTab, square: Str, right: F64, down: F64) -> Int? {
  digit_at(tab, square, right, down, 0.26)
}

test "the badges on the curtain show what fell" {
  tab = sharpened(open_still())
  expect badge(tab, "A2", -0.31, 0.0) is none
  click(tab, "2 A")
  expect badge(tab, "A2", -0.31, 0.0) == 5 and badge(tab, "A1", 0.24, -0.3) == 1
}

test "each badge of any rack shows its roll's count, and so does the score sheet" {
  set_time_limit(240s)
  (number, seed) = each((2, 1), (6, 2), (10, 3))
  (puzzle, tab) = (Puzzle.frame(number), sharpened(open_still()))
  game = random_game(puzzle, u32(seed))
  var progress = Progress()
  progress.open(puzzle)
  progress.play(puzzle, (edit it) => it = copy game)
  store(tab, progress)
  for rack in 1..=game.lane.rack {
    rolls = game.lane.rolls.filter(roll => roll.rack == rack)
    if rolls.is_empty() { continue }
    tab.click("Show all of rack {rack}")
    expect counts(tab, "[aria-pressed=true]") == rolls.map(roll => "{roll.count}")
    for shown in placed(rolls) {
      expect badge(tab, "A1", shown.badge.x - 0.5, shown.badge.y - 0.5) == shown.roll.count
    }
  }
}

// Reads the number that bursts out past the last square of a line, once it has grown to full size.
fn burst(tab: BrowserTab, last_square: Str, right: F64, down: F64) -> Int? {
  expect becomes_true(3s, () => notice(tab) != "…")
  wait(400ms)
  digit_at(tab, last_square, 1.05 * right, 1.05 * down, 0.62)
}

test "the number that bursts out is what fell, and is 0 for a ball that's handed back" {
  set_time_limit(120s)
  tab = sharpened(open_moving())
  click(tab, "2")
  expect burst(tab, "E2", 1.0, 0.0) == 5
  click(tab, "2")
  expect burst(tab, "E2", 1.0, 0.0) == 0
}

test "the number that bursts out after a free ball is what that ball knocked over" {
  set_time_limit(120s)
  (marked, ball, last_square, count) =
    each(("{heart} A1", "corner A1", "A1", 0), ("{heart} B1", "diagonal A2–B1", "B1", 2))
  tab = sharpened(open_moving())
  click(tab, marked)
  tab.click("Guess")
  expect burst(tab, last_square, 1.0, -1.0) == count and notice(tab).contains(ball)
}

// Frames, rows and their pins, counted by hand. Between them they give every count that there is.
const rows_counted = [
  (6, 2, 0), (10, 5, 1), (6, 1, 2), (10, 4, 3), (6, 6, 4), (10, 2, 5), (6, 3, 6), (10, 1, 7),
]

test "whatever a ball's count, its burst, its badge, the notice and the sheet all give it" {
  set_time_limit(240s)
  tab = sharpened(open_moving())
  for (frame, row, count) in rows_counted {
    tab.click("Frame {frame}")
    click(tab, "{row}")
    expect burst(tab, name_at(side_of(tab) - 1, row - 1), 1.0, 0.0) == count
    expect badge(tab, "A{row}", -0.31, 0.0) == count
    fallen = if count == 0 { "no" } else { "{count}" }
    expect notice(tab).starts_with("Row {row} knocked over {fallen} pin")
    expect counts(tab).last() == "{count}"
  }
}
