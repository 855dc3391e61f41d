// The player sees only the counts. These tests do the same things to different hidden pictures, and
// expect the page to look the same.
import json
import test_tabs { BrowserTab, css, open_blank_tab, wait }

import ./pictures { Puzzle }
import ./player { all_squares, click, color, counts, notice, point, store, type_keys }
import ./progress { Progress }

with test_tabs

fn open_puzzle(puzzle: Puzzle, is_still: Bool = true, is_practice: Bool = false) -> BrowserTab {
  var progress = Progress()
  progress.open(puzzle)
  if is_practice {
    progress.play(puzzle, game => game.concede())
    progress.start_over(puzzle)
  }

  tab = open_blank_tab(browser: "{json.encode(puzzle)} {is_practice}")
  tab.set_reduced_motion(is_still)
  tab.set_frame_rate(10)
  tab.visit("/")
  store(tab, progress)
  tab.reload()
  tab
}

// The canvas's color in the middle of a square, and toward a corner, where no mark covers it.
fn colors_of(tab: BrowserTab, name: Str) -> Text {
  spots = [color(tab, name), color(tab, name, right: 0.3, down: 0.3)]
  spots.map(spot => "{spot.r},{spot.g},{spot.b},{spot.a}").join(" ")
}

// What the stage does while the pointer is over a square. Its class sets the pointer's shape. The
// page's elements are counted, less those that every puzzle of its kind has in addition.
fn under_pointer(tab: BrowserTab, name: Str, extras: Int = 0) -> Text {
  point(tab, name)
  attributes = ["class", "style", "title", "data-tip", "aria-label"].map(
    attribute => tab.attribute(css("#stage"), attribute) else "-"
  )

  elements = tab.count(css("*")) - extras
  "{name}: {attributes.join(" ")} {colors_of(tab, name)} {elements} {notice(tab)}"
}

test "pointing at a square shows the same, whichever picture is behind it" {
  set_time_limit(240s)
  first = open_puzzle(:frame(7))
  expected = all_squares(first).map(name => under_pointer(first, name))
  expect expected.size == 49 and expected.all(seen => seen.contains(": pointing "))

  // The open lane adds its card and its switch. They're counted on another creature, so that they
  // can't give this one away either.
  lane_extras =
    open_puzzle(:creature(381)).count(css(".lane-card, .lane-card *, .mirror, .mirror *"))

  // Every square but C2 and D5 has a pin in some of these five pictures, and none in others.
  for puzzle in [Puzzle.frame(8), :frame(9), :frame(10), :creature(21)] {
    tab = open_puzzle(puzzle)
    extras = if puzzle is :creature(_) { lane_extras } else { 0 }
    for index, name in all_squares(tab) {
      expect under_pointer(tab, name, extras: extras) == expected[index]
    }
  }
}

// These creatures differ in name and color, and on 24 squares, but they give the same counts to all
// the balls that are rolled below.
type Twins { one: BrowserTab, other: BrowserTab }

fn Twins.new(is_still: Bool) -> Twins {
  (one, other) = (Puzzle.creature(381), Puzzle.creature(568))
  Twins { one: open_puzzle(one, is_still: is_still), other: open_puzzle(other, is_still: is_still) }
}

fn Twins.both(self, step: fn(BrowserTab)) {
  step(@one)
  step(@other)
}

// What the page says, and the canvas's colors on some squares.
fn sight(tab: BrowserTab, squares: [Text]) -> List<Text> {
  var seen = tab.screen().lines().map(line => "{line}")
  for selector in ["*", "[style]", "[fill]", ".touched", ".met", ".broken", ".is-pin", ".is-gap"] {
    seen.push("{selector}: {tab.count(css(selector))}")
  }

  seen + squares.map(name => "{name}: {colors_of(tab, name)}")
}

fn Twins.differences(self, squares: [Text]) -> List<Text> {
  (one, other) = (sight(@one, squares), sight(@other, squares))
  one.filter(seen => not other.has(seen)) + other.filter(seen => not one.has(seen))
}

test "two pictures that give the same counts look alike until the curtain rises" {
  set_time_limit(240s)
  twins = Twins(is_still: true)
  squares = all_squares(twins.one)
  twins.both(tab => click(tab, "A G 2 1"))
  twins.both(tab => point(tab, "C"))
  expect twins.differences(squares) == []

  twins.both(tab => {
    tab.click("Reset pins")
    click(tab, "A1", right: -0.82, down: -0.82)
    click(tab, "6 A1 B1 C1 A3 A3 A5 A5 B7")
    tab.click("Hint")
  })

  expect counts(twins.one) == ["5", "4", "3", "3", "5", "2"]
  expect notice(twins.one).contains("must be")
  expect twins.differences(squares) == []

  twins.both(tab => tab.click("Guess"))
  expect notice(twins.one).starts_with("That can't be it.")
  expect twins.differences([]) == []

  // The keyboard's cursor is read out on each square of the top row.
  twins.both(tab => {
    tab.focus(css("#stage"))
    type_keys(tab, "up up up up left left left")
  })

  for name in squares[..7] {
    expect twins.differences([name]) == []
    twins.both(tab => tab.press("right"))
  }

  twins.both(tab => tab.click("Give up"))
  expect twins.differences([]) == []
  twins.both(tab => tab.click("Raise the curtain"))
  expect twins.differences(["A1"]).count(seen => seen.starts_with("A1: ")) == 2
}

test "a ball under the curtain and the pinsetter's bar give no pin's place away" {
  set_time_limit(240s)
  twins = Twins(is_still: false)
  column = all_squares(twins.one).filter(name => name.starts_with("A"))
  for move in ["A", "Reset pins"] {
    twins.both(tab => if move == "A" { click(tab, move) } else { tab.click(move) })
    expect notice(twins.one) == "…"
    for _ in 0..8 {
      wait(200ms)
      expect twins.differences(column) == []
    }
  }
}

test "practice looks just like a first game of another picture with the same counts" {
  set_time_limit(240s)
  twins = Twins {
    one: open_puzzle(:creature(381)),
    other: open_puzzle(:creature(568), is_practice: true),
  }

  twins.both(tab => {
    click(tab, "A G 2 1")
    tab.click("Reset pins")
    click(tab, "6 A1 B1")
    tab.click("Hint")
    point(tab, "C")
  })

  expect notice(twins.other).contains("must be")
  [first, worth, first_elements, practice, elements] = twins.differences(
    all_squares(twins.one)
  ) else {
    panic("only the heading, and the line that says what a win scores, should differ")
  }

  expect practice == first.replace("Open lane", "Open lane, practice")
  expect worth == "A win now scores 35 points."
  count = twins.other.count(css("*"))
  expect (first_elements, elements) == ("*: {count + 2}", "*: {count}")
}
