// Plays the page as a person would. It finds places on the stage by measurements of its own.
import test_tabs { BrowserTab, TestColor, css, open_blank_tab }

// Most tests turn the animations off, so that each move shows its result at once.
pub fn open_still() -> BrowserTab {
  tab = open_blank_tab()
  tab.set_reduced_motion(true)
  tab.visit("/")
  tab
}

// The first three frames have five squares to a side, in an apron that's 1.22 squares wide.
fn pixels(tab: BrowserTab, squares: F64) -> F64 {
  (squares + 1.22) / 7.44 * tab.bounding_box(css("#stage")).width
}

// The middle of a square such as "C2", or of a row's or a column's arrow, such as "2" or "C".
fn place(name: Str) -> (F64, F64) {
  var x = -0.86, y = -0.86
  for letter in name.bytes {
    if letter.is_digit() { y = F64(letter - '1') + 0.5 } else { x = F64(letter - 'A') + 0.5 }
  }

  (x, y)
}

pub fn point(tab: BrowserTab, name: Str, right: F64 = 0.0, down: F64 = 0.0) {
  (x, y) = place(name)
  tab.point_at(css("#stage"), pixels(tab, x + right), pixels(tab, y + down))
}

// Clicks each of several places, as in "A 3 C2".
pub fn click(tab: BrowserTab, names: Str, right: F64 = 0.0, down: F64 = 0.0) {
  for name in names.words() {
    point(tab, name, right, down)
    tab.pointer_down()
    tab.pointer_up()
  }
}

pub fn touch(tab: BrowserTab, name: Str) {
  (x, y) = place(name)
  tab.finger_down(css("#stage"), pixels(tab, x), pixels(tab, y))
}

pub fn color(tab: BrowserTab, name: Str, right: F64 = 0.0, down: F64 = 0.0) -> TestColor {
  (x, y) = place(name)
  tab.color_at(css("#stage"), pixels(tab, x + right), pixels(tab, y + down))
}

pub fn notice(tab: BrowserTab) -> Text { tab.texts(css(".notice p")).join("") }

pub fn supplies(tab: BrowserTab) -> List<Text> { tab.texts(css(".supplies dd")) }

// Reads a row of marks off the canvas, with P for a pin, x for a gap and a dot for a blank.
pub fn marks_in_row(tab: BrowserTab, row: Int) -> Text {
  var marks = ""
  for column in ["A", "B", "C", "D", "E"] {
    (belly, arm) =
      (color(tab, "{column}{row}", down: 0.22), color(tab, "{column}{row}", 0.07, -0.07))
    marks.add(
      if belly.r > 235 and belly.g > 190 {
        "P"
      } else if arm.r > 235 and arm.g > 190 {
        "x"
      } else {
        "."
      }
    )
  }

  marks
}

pub const heart = "B1 D1 A2 B2 C2 D2 E2 A3 B3 C3 D3 E3 B4 C4 D4 C5"
