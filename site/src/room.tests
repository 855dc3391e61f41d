// The page has room for the stage, the strip and the buttons, in each size of window.
import test_tabs { BoundingBox, BrowserTab, css }

import ./helpers { creature, in_the_lane, line, win_at_once }
import ./player { click, counts, frame_points, notice, open_phone, open_still, store, tap, total }
import ./progress { Progress }
import ./board

with test_tabs

const windows = [
  (320, 568), (390, 660), (500, 640), (667, 375), (844, 390), (932, 400), (1280, 600),
]

const phones = [(390, 844), (844, 390), (320, 640), (667, 375)]

// These are small phones whose browser is showing its bars.
const short_phones: List<(Int, Int)> = [(375, 629), (375, 553), (360, 560), (320, 568), (360, 640)]

test "the page fits a phone, and is still played by the same places" {
  tab = open_still()
  tab.resize(each(320, 390, 880), 800)
  click(tab, "2 A")
  expect counts(tab) == ["5", "1"]
  expect not tab.overflows_horizontally(css("html"))
}

test "a phone that's held sideways can show the whole stage" {
  tab = open_still()
  tab.resize(667, 375)
  expect tab.bounding_box(css("#stage")).height <= 375.0
}

test "in a narrow window, the stage doesn't cover a button that has the focus" {
  tab = open_still()
  tab.resize(390, 660)
  for _ in 0..2 {
    click(tab, "1 2 3 4 5")
    tab.click("Reset pins")
  }

  tab.focus(css(".rack:last-child li:last-child button"))
  while not tab.is_focused("Give up") { tab.press("shift+tab") }
  expect not tab.bounding_box("Give up").overlaps(tab.bounding_box(css("#stage")))
}

test "in any window, the stage fits and covers no control that the keys reach" {
  set_time_limit(240s)
  tab = open_still()
  for _ in 0..2 {
    click(tab, "1 2 3 4 5")
    tab.click("Reset pins")
  }

  for (width, height) in windows {
    tab.resize(width, height)
    stage = tab.bounding_box(css("#stage"))
    expect stage.width <= F64(width) and stage.height <= F64(height)
    expect stage.width >= 0.7 * F64(min(width, height))
    tab.focus(css(".rack:last-child li:last-child button"))
    while not tab.is_focused(css("#stage")) {
      expect not tab.bounding_box(css(":focus")).overlaps(tab.bounding_box(css("#stage")))
      tab.press("shift+tab")
    }
  }
}

// Every frame is a strike with no ball, which makes the widest numbers. Frame 10 is in hand.
fn open_perfect_game(width: Int, height: Int) -> BrowserTab {
  var progress = Progress()
  for number in 1..=10 { win_at_once(edit progress, :frame(number)) }
  tab = open_still()
  tab.resize(width, height)
  store(tab, progress)
  tab
}

fn is_in_view(box: BoundingBox, width: Int, height: Int) -> Bool {
  box.x >= 0.0
    and box.y >= 0.0
    and box.x + box.width <= F64(width)
    and box.y + box.height <= F64(height)
}

test "the strip's points and the total can be read whole" {
  set_time_limit(120s)
  (width, height) = each((320, 640), (390, 844), (667, 375), (844, 390), (880, 700))
  tab = open_perfect_game(width, height)
  expect frame_points(tab).join(" ") == "36 34 32 44 42 40 54 52 52 50" and total(tab) == "436"
  expect not tab.overflows_horizontally(css("html, .frames, .frames button, .points, .total"))

  // The stage's border and shadow reach 8 pixels beyond it.
  stage = tab.bounding_box(css("#stage"))
  shadow = BoundingBox {
    x: stage.x - 8.0,
    y: stage.y - 8.0,
    width: stage.width + 16.0,
    height: stage.height + 16.0,
  }

  for box in tab.bounding_boxes(css(".frames button, .points, .total")) {
    expect is_in_view(box, width, height) and not box.overlaps(shadow)
  }
}

test "at every step of the house's game, the stage, the notice and Next are in view together" {
  set_time_limit(240s)
  (width, height) = phones[each(0..phones.size)]
  tab = open_perfect_game(width, height)
  tab.click("Watch the house")

  // The smallest phones have to scroll past the strip, just once.
  if width * height < 300_000 { tab.scroll_by(css(".notice"), 0.0, 100.0) }
  loop {
    [stage, notice, next] = [css("#stage"), css(".notice"), css(".moves .primary")].map(
      target => tab.bounding_box(target)
    ) else panic("there are three")
    expect [stage, notice, next].all(box => is_in_view(box, width, height))
    expect not stage.overlaps(notice) and not stage.overlaps(next)
    if tab.is_disabled("Next") { break }
    tab.click("Next")
  }
}

test "the stage is sized to the phone, and the buttons keep to one row, with icons if they fit" {
  set_time_limit(120s)
  (width, height, stage, icons) = each(
    (375, 553, 293.0, 4),
    (359, 640, 339.0, 0),
    (360, 640, 340.0, 4),
    (390, 844, 370.0, 4),
    (844, 390, 374.0, 4),
  )
  tab = open_phone()
  tab.resize(width, height)
  tab.tap("Open lane")
  expect tab.bounding_box(css("#stage")).width == stage
  tops = ["Reset pins", "Hint", "Give up", "Guess"].map(label => tab.bounding_box(label).y)
  expect tops.all(top => top == tops[0])
  expect [1, 2, 3, 4].count(place => tab.is_visible(css(".moves button:nth-child({place}) svg")))
    == icons
}

// Scrolls down until the last match is just in view, and sees whether all of them and the whole
// stage then are.
fn can_see_with_the_stage(tab: BrowserTab, target: Str, width: Int, height: Int) -> Bool {
  last = tab.bounding_boxes(target).last() else panic("{target} isn't shown")
  tab.scroll_by(css("#stage"), 0.0, max(last.y + last.height + 4.0 - F64(height), 0.0))
  stage = tab.bounding_box(css("#stage"))
  is_in_view(stage, width, height)
    and not tab.overflows_horizontally(css("html"))
    and tab.bounding_boxes(target)
      .all(box => is_in_view(box, width, height) and not box.overlaps(stage))
}

// Every row has been rolled, and the marks meet each count with its pins pushed to the left.
fn about_to_miss() -> Progress {
  var progress = in_the_lane()
  for row in 0..7 {
    progress.play(creature, game => game.roll(line(:row, "A{row + 1}")))
    for column in 0..progress.game(creature).lane.rolls[row].count {
      progress.play(creature, game => game.mark(board.square_at(row, column), :pin))
    }
  }

  progress
}

// What may push Guess out of view, and which boxes of the first rack to look at beside it.
table Crowding | boxes: [Int] {
  full_strip   | []
  near_miss    | []
  seven_rolls  | [1, 2, 3, 4, 5, 6, 7]
  free_reset   | [7]
}

// A near miss makes a long notice, between the switch and Guess. A free reset makes it longer.
fn open_crowded(crowding: Crowding, width: Int, height: Int) -> BrowserTab {
  if crowding is :full_strip | :near_miss {
    tab = open_perfect_game(width, height)
    tab.click("Open lane")
    if crowding == :near_miss {
      click(tab, "A1")
      tab.click("Guess")
      expect notice(tab).contains("That fits every count")
    }

    return tab
  }

  tab = open_phone()
  tab.resize(width, height)
  if crowding == :seven_rolls {
    tab.tap("Open lane")
    for row in 1..=7 { tap(tab, "{row} {row}") }
  } else {
    store(tab, about_to_miss())
    tab.tap("Guess")
    expect notice(tab).contains("after a free reset")
  }

  tab
}

// Each case is a crowding, a window's width, and the heights to try at that width.
fn crowded_windows() -> List<(Crowding, Int, List<Int>)> {
  var cases = List<(Crowding, Int, List<Int>)>()
  for (width, height) in phones {
    for crowding in [Crowding.full_strip, :near_miss] { cases.push((crowding, width, [height])) }
  }

  for (width, height) in short_phones + [(390, 844), (844, 390)] {
    cases.push((:seven_rolls, width, [height]))
  }

  for width in [320, 360, 375, 412, 440, 500] {
    cases.push((:free_reset, width, List.filled_by(15, step => 520 + 20 * step)))
  }

  cases
}

test "on a phone, the whole stage can be seen with the switch and Guess, or with a count's box" {
  set_time_limit(240s)
  cases = crowded_windows()
  (crowding, width, heights) = cases[each(0..cases.size)]
  tab = open_crowded(crowding, width, heights[0])
  targets = [css(".mirror, .moves .primary")]
    + crowding.boxes.map(box => css(".rack:last-child li:nth-child({box})"))
  for height in heights {
    tab.resize(width, height)
    tab.scroll_by(css("#stage"), 0.0, -2000.0)
    for target in targets {
      expect (crowding, width, height, can_see_with_the_stage(tab, target, width, height))
        == (crowding, width, height, true)
    }
  }
}
