// Plays the page as a person would. It finds places on the stage by measurements of its own.
import json
import test_tabs { BrowserTab, TestColor, css, open_blank_tab, open_tab }

import ./board { square_name }
import ./progress { Progress }

const storage_key = "bowling-behind-the-curtain"

// Most tests turn the animations off, so that each move shows its result at once.
pub fn open_still() -> BrowserTab {
  tab = open_blank_tab()
  tab.set_reduced_motion(true)
  tab.visit("/")
  tab
}

pub fn open_moving() -> BrowserTab {
  tab = open_tab("/")
  tab.set_frame_rate(10)
  tab
}

pub fn open_phone() -> BrowserTab {
  tab = open_blank_tab()
  tab.add_touch_screen()
  tab.set_reduced_motion(true)
  tab.visit("/")
  tab
}

pub fn open_upright_phone() -> BrowserTab {
  tab = open_phone()
  tab.resize(390, 844)
  tab
}

pub fn open_frame(number: Int) -> BrowserTab {
  tab = open_still()
  tab.click("Frame {number}")
  tab
}

// Opens the page on a save that's already there.
pub fn open_save(text: Str) -> BrowserTab {
  tab = open_still()
  store_text(tab, text)
  tab.reload()
  tab
}

// Saves as another tab would. A tab that doesn't hear of it is then behind.
pub fn store(tab: BrowserTab, progress: Progress, is_heard: Bool = true) {
  store_text(tab, json.encode(progress), is_heard: is_heard)
}

pub fn store_text(tab: BrowserTab, text: Str?, is_heard: Bool = true) {
  tab.store(:local, storage_key, text, is_heard: is_heard)
}

pub fn saved_text(tab: BrowserTab) -> Text? { tab.stored(:local, storage_key) }

pub fn saved_progress(tab: BrowserTab) -> Progress {
  json.decode<Progress>(saved_text(tab) else panic("nothing was saved"))
}

pub fn heading(tab: BrowserTab) -> Text { tab.texts(css(".desk h2")).join("") }

// How many squares the board in hand has to a side.
pub fn side_of(tab: BrowserTab) -> Int {
  match heading(tab).cut(',').0 {
    "Frame 1" | "Frame 2" | "Frame 3" => 5
    "Frame 4" | "Frame 5" | "Frame 6" => 6
    else => 7
  }
}

// The names of the squares of the board in hand, in reading order.
pub fn all_squares(tab: BrowserTab) -> List<Text> {
  side = side_of(tab)
  List.filled_by(side * side, index => name_at(index % side, index / side))
}

pub fn name_at(column: Int, row: Int) -> Text { "{"ABCDEFG"[column..column + 1]}{row + 1}" }

// The middle of a square such as "C2", or of a row's or a column's arrow, such as "2" or "C".
fn place(name: Str) -> (F64, F64) {
  var x = -0.86, y = -0.86
  for letter in name.bytes {
    if letter.is_digit() { y = F64(letter - '1') + 0.5 } else { x = F64(letter - 'A') + 0.5 }
  }

  (x, y)
}

// The curtain is in an apron that's 1.22 squares wide.
pub fn pixels(tab: BrowserTab, name: Str, right: F64 = 0.0, down: F64 = 0.0) -> (F64, F64) {
  (x, y) = place(name)
  scale = tab.bounding_box(css("#stage")).width / (F64(side_of(tab)) + 2.44)
  ((x + right + 1.22) * scale, (y + down + 1.22) * scale)
}

pub fn point(tab: BrowserTab, name: Str, right: F64 = 0.0, down: F64 = 0.0) {
  (x, y) = pixels(tab, name, right: right, down: down)
  tab.point_at(css("#stage"), x, y)
}

// Clicks each of several places, as in "A 3 C2".
pub fn click(tab: BrowserTab, names: Str, right: F64 = 0.0, down: F64 = 0.0) {
  for name in names.words() {
    point(tab, name, right, down)
    tab.pointer_down()
    tab.pointer_up()
  }
}

pub fn touch(tab: BrowserTab, name: Str, finger: Int = 1) {
  (x, y) = pixels(tab, name)
  tab.finger_down(css("#stage"), x, y, finger: finger)
}

pub fn slide(tab: BrowserTab, name: Str, finger: Int = 1) {
  (x, y) = pixels(tab, name)
  tab.finger_move(css("#stage"), x, y, finger: finger)
}

pub fn tap(tab: BrowserTab, names: Str) {
  for name in names.words() {
    touch(tab, name)
    tab.finger_up()
  }
}

pub fn type_keys(tab: BrowserTab, keys: Str) {
  for key in keys.words() { tab.press(key) }
}

pub fn color(tab: BrowserTab, name: Str, right: F64 = 0.0, down: F64 = 0.0) -> TestColor {
  (x, y) = pixels(tab, name, right: right, down: down)
  tab.color_at(css("#stage"), x, y)
}

pub fn notice(tab: BrowserTab) -> Text { tab.texts(css(".notice p")).join("") }

pub fn supplies(tab: BrowserTab) -> List<Text> { tab.texts(css(".supplies dd")) }

// The counts on the score sheet, newest rack first. `which` narrows the boxes down, as ".met" does.
pub fn counts(tab: BrowserTab, which: Str = "") -> List<Text> {
  tab.texts(css(".count-box{which} b"))
}

pub fn boxes(tab: BrowserTab) -> Int { tab.count(css(".count-box")) }

// What the page says that a win would score, if it does.
pub fn worth_shown(tab: BrowserTab) -> Int? {
  said = try tab.texts(css(".worth b")).first()
  said.cut(' ').0.to_int() else panic("{said} isn't a number of points")
}

pub fn final_score(tab: BrowserTab) -> Text { tab.texts(css(".final-score")).join("") }

// The strip's marks for strikes, spares and misses.
pub fn scores(tab: BrowserTab) -> List<Text> { tab.texts(css(".frames b")) }

pub fn thumbnails(tab: BrowserTab) -> Int { tab.count(css(".frames svg.face")) }

pub fn frame_points(tab: BrowserTab) -> List<Text> { tab.texts(css(".frames .points")) }

pub fn total(tab: BrowserTab) -> Text { tab.texts(css(".frames .total strong")).join("") }

pub fn card(tab: BrowserTab) -> Text { tab.texts(css(".lane-card li")).join(", ") }

pub fn pins_in_hand(tab: BrowserTab) -> Text {
  pins = saved_progress(tab).current.picture().pins()
  board.squares(7).filter(square => pins[square]).map(square_name).join(" ")
}

pub fn win(tab: BrowserTab, pins: Str = heart) {
  click(tab, pins)
  tab.click("Guess")
}

pub fn give_up(tab: BrowserTab) {
  tab.click("Give up")
  tab.click("Raise the curtain")
}

// An aim rings each square that its ball would count.
pub fn is_ringed(tab: BrowserTab, name: Str) -> Bool { color(tab, name, right: 0.4).b > 240 }

// Reads a mark off the canvas, with P for a pin, x for a gap and a dot for a blank.
pub fn mark_at(tab: BrowserTab, name: Str) -> Str {
  if is_chalk(color(tab, name, down: 0.22)) { return "P" }
  if is_chalk(color(tab, name, right: 0.07, down: -0.07)) { "x" } else { "." }
}

fn is_chalk(spot: TestColor) -> Bool { spot.r > 235 and spot.g > 190 }

pub fn marks_in_row(tab: BrowserTab, row: Int) -> Text {
  var marks = ""
  for column in 0..side_of(tab) { marks.add(mark_at(tab, name_at(column, row - 1))) }
  marks
}

// Every mark on the canvas, as in "A1:P C2:x".
pub fn marked(tab: BrowserTab) -> Text {
  all_squares(tab)
    .map(name => "{name}:{mark_at(tab, name)}")
    .filter(seen => not seen.ends_with("."))
    .join(" ")
}

// These pictures' pins were copied by hand, and not from the program. The first frame is this
// heart.
//
//       A B C D E
//     1 . x . x .
//     2 x x x x x
//     3 x x x x x
//     4 . x x x .
//     5 . . x . .
pub const heart = "B1 D1 A2 B2 C2 D2 E2 A3 B3 C3 D3 E3 B4 C4 D4 C5"
pub const cottage = "C1 B2 C2 D2 A3 B3 C3 D3 E3 A4 B4 D4 E4 A5 B5 D5 E5"
pub const note = "C1 D1 C2 E2 C3 A4 B4 C4 A5 B5 C5"
pub const duck = "B1 C1 A2 B2 C2 C3 F3 B4 C4 D4 E4 F4 B5 C5 D5 E5 F5 C6 D6 E6"

pub const cat =
  "A1 C1 A2 B2 C2 F2 G2 A3 B3 C3 G3 B4 C4 D4 G4 B5 C5 D5 E5 G5 B6 C6 D6 E6 G6 B7 D7 E7 F7"
