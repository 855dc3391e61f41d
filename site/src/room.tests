// The strip, the stage, the mirror's switch and the house's buttons all have room on a phone.
import test_tabs { BoundingBox, BrowserTab, css }

import ./helpers { creature, in_the_lane, line, win_at_once }
import ./player { click, frame_points, open_phone, open_still, store, tap, total }
import ./progress { Progress }
import ./board

with test_tabs

// Every frame is a strike with no ball, which makes the widest numbers. Frame 10 is in hand.
fn open_perfect_game(width: Int, height: Int) -> BrowserTab {
  var progress = Progress()
  for number in 1..=10 { win_at_once(edit progress, :frame(number)) }
  tab = open_still()
  tab.resize(width, height)
  store(tab, progress)
  tab
}

fn is_in_view(box: BoundingBox, width: Int, height: Int) -> Bool {
  box.x >= 0.0
    and box.y >= 0.0
    and box.x + box.width <= F64(width)
    and box.y + box.height <= F64(height)
}

test "the strip's points and the total can be read whole" {
  set_time_limit(120s)
  (width, height) = each((320, 640), (390, 844), (667, 375), (844, 390), (880, 700))
  tab = open_perfect_game(width, height)
  expect frame_points(tab).join(" ") == "36 34 32 44 42 40 54 52 52 50" and total(tab) == "436"
  expect not tab.overflows_horizontally(css("html, .frames, .frames button, .points, .total"))

  // The stage's border and shadow reach 8 pixels beyond it.
  stage = tab.bounding_box(css("#stage"))
  shadow = BoundingBox {
    x: stage.x - 8.0,
    y: stage.y - 8.0,
    width: stage.width + 16.0,
    height: stage.height + 16.0,
  }

  for box in tab.bounding_boxes(css(".frames button, .points, .total")) {
    expect is_in_view(box, width, height) and not box.overlaps(shadow)
  }
}

test "at every step of the house's game, the stage, the notice and Next are in view together" {
  set_time_limit(240s)
  (width, height) = each((390, 844), (844, 390), (320, 640), (667, 375))
  tab = open_perfect_game(width, height)
  tab.click("Watch the house")

  // The smallest phones have to scroll past the strip, just once.
  if width * height < 300_000 { tab.scroll_by(css(".notice"), 0.0, 100.0) }
  loop {
    [stage, notice, next] = [css("#stage"), css(".notice"), css(".moves .primary")].map(
      target => tab.bounding_box(target)
    ) else panic("there are three")
    expect [stage, notice, next].all(box => is_in_view(box, width, height))
    expect not stage.overlaps(notice) and not stage.overlaps(next)
    if tab.is_disabled("Next") { break }
    tab.click("Next")
  }
}

// Scrolls down until the last match is just in view, and sees whether all of them and the whole
// stage then are.
fn can_see_with_the_stage(tab: BrowserTab, target: Str, width: Int, height: Int) -> Bool {
  last = tab.bounding_boxes(target).last() else panic("{target} isn't shown")
  tab.scroll_by(css("#stage"), 0.0, max(last.y + last.height + 4.0 - F64(height), 0.0))
  stage = tab.bounding_box(css("#stage"))
  is_in_view(stage, width, height)
    and not tab.overflows_horizontally(css("html"))
    and tab.bounding_boxes(target)
      .all(box => is_in_view(box, width, height) and not box.overlaps(stage))
}

test "the whole stage, the mirror's switch and Guess can be in view together" {
  set_time_limit(120s)
  (width, height) = each((390, 844), (844, 390), (320, 640), (667, 375))
  tab = open_perfect_game(width, height)
  tab.click("Open lane")

  // A near miss makes the longest notice, which is between the two.
  if each(false, true) {
    click(tab, "A1")
    tab.click("Guess")
    expect tab.has_text(css(".notice"), "That fits every count")
  }

  expect can_see_with_the_stage(tab, css(".mirror, .moves .primary"), width, height)
}

test "on a short phone too, those three fit together, and the score sheet can be read" {
  set_time_limit(120s)
  (width, height) =
    each((375, 629), (375, 553), (360, 560), (320, 568), (360, 640), (390, 844), (844, 390))
  tab = open_phone()
  tab.resize(width, height)
  tab.tap("Open lane")
  for row in 1..=7 { tap(tab, "{row} {row}") }
  expect can_see_with_the_stage(tab, css(".mirror, .moves .primary"), width, height)
  for box in 1..=7 {
    expect can_see_with_the_stage(tab, css(".rack li:nth-child({box}) button"), width, height)
  }
}

// Every row has been rolled, and the marks meet each count with its pins pushed to the left.
fn about_to_miss() -> Progress {
  var progress = in_the_lane()
  for row in 0..7 {
    progress.play(creature, game => game.roll(line(:row, "A{row + 1}")))
    for column in 0..progress.game(creature).lane.rolls[row].count {
      progress.play(creature, game => game.mark(board.square_at(row, column), :pin))
    }
  }

  progress
}

test "at any size of upright phone, and with a long notice, it all fits with the stage" {
  set_time_limit(240s)
  width = each(320, 360, 375, 412, 440, 500)
  tab = open_phone()
  store(tab, about_to_miss())
  tab.tap("Guess")
  expect tab.has_text(css(".notice"), "after a free reset")
  for height in 520..=800 by 20 {
    tab.resize(width, height)
    tab.scroll_by(css("#stage"), 0.0, -2000.0)
    for target in [".mirror, .moves .primary", ".rack:last-child li:last-child"] {
      expect (height, can_see_with_the_stage(tab, css(target), width, height)) == (height, true)
    }
  }
}
