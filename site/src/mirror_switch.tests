// "Mirror my marks" on the page. Its rules are tested in mirror.tests.
import test_tabs { BrowserTab, css, wait }

import ./helpers { at, in_the_lane }
import ./player {
  card, click, color, final_score, frame_points, give_up, marked, marks_in_row, notice, open_phone,
  open_save, open_still, pins_in_hand, point, saved_progress, slide, store, supplies, total, touch,
  type_keys, worth_shown,
}

with test_tabs

const switch = "Mirror my marks"

fn open_lane(is_mirroring: Bool) -> BrowserTab {
  tab = open_still()
  tab.click("Open lane")
  if is_mirroring { tab.click(switch) }
  tab
}

test "the switch starts off, and a frame doesn't have it" {
  set_time_limit(120s)
  tab = open_lane(false)
  expect not tab.is_checked(switch)
  click(tab, "A2")
  expect marked(tab) == "A2:P"
  tab.click("Frame 7")
  expect not tab.is_visible(switch)
}

test "clicks and Space are mirrored, for nothing, and column D is its own image" {
  set_time_limit(240s)
  tab = open_lane(true)
  for (name, expected) in [("B3", "B3:P F3:P"), ("F3", "B3:x F3:x"), ("B3", ""), ("D4", "D4:P")] {
    click(tab, name)
    expect marked(tab) == expected
  }

  for name in ["D4", "G1"] {
    point(tab, name)
    tab.right_click(css("#stage"))
  }

  expect marked(tab) == "A1:x G1:x D4:x"
  tab.focus(css("#stage"))
  type_keys(tab, "down down left space")
  expect marked(tab) == "A1:x G1:x D4:x C5:P E5:P"
  expect worth_shown(tab) == 42 and supplies(tab) == ["32", "2"]
}

test "a drag is mirrored, and doesn't undo itself past the middle" {
  set_time_limit(120s)
  tab = open_phone()
  tab.tap("Open lane")
  tab.tap(switch)
  point(tab, "A2")
  tab.pointer_down()
  point(tab, "G2")
  tab.pointer_up()
  touch(tab, "G4")
  slide(tab, "F4")
  tab.finger_up()
  expect marks_in_row(tab, 2) == "PPPPPPP" and marks_in_row(tab, 4) == "PP...PP"
}

test "turning it on makes the halves match, and turning it off changes nothing" {
  set_time_limit(240s)
  tab = open_lane(false)
  click(tab, "A1 B3 D5 G2 G2 F3 F3")
  for _ in 0..2 {
    tab.click(switch)
    expect marked(tab) == "A1:P G1:P A2:x G2:x B3:P F3:P D5:P"
  }

  click(tab, "A1")
  expect marks_in_row(tab, 1) == "x.....P"
}

test "half a creature's marks win a strike, and the switch is on again in the next games" {
  set_time_limit(240s)
  tab = open_lane(true)
  click(tab, "1 2 3 4 5 6 7")
  click(tab, pins_in_hand(tab).words().list().filter(name => name[0] <= 'D').join(" "))
  expect tab.count(css(".count-box.broken")) == 0
  tab.click("Guess")
  expect notice(tab).starts_with("Strike!")
    and final_score(tab).starts_with("You scored 35 points.")
  expect not tab.is_visible(switch)
  tab.click("Watch the house")
  expect not tab.is_visible(switch)
  tab.click("Back to my game")
  tab.click("Play it again")
  expect tab.is_checked(switch) and marked(tab) == ""
  click(tab, "A1")
  expect marks_in_row(tab, 1) == "P.....P"
  give_up(tab)
  tab.click("New creature")
  expect tab.is_checked(switch) and marked(tab) == ""
}

test "it leaves a frame alone, outlasts a reload, and follows another tab" {
  set_time_limit(240s)
  tab = open_lane(true)
  tab.click("Frame 7")
  click(tab, "A1")
  expect marked(tab) == "A1:P"
  tab.reload()
  tab.click("Open lane")
  expect tab.is_checked(switch)
  open_still().click(switch)
  expect not tab.is_checked(switch)
  click(tab, "A1")
  expect marks_in_row(tab, 1) == "P......"
}

// The page wrote this before there was a switch. Frame 1 and one creature have been won.
const earlier_save: Str = embed "golden/before-mirroring.json"

test "an earlier version's save opens as it was, with the switch off" {
  set_time_limit(120s)
  tab = open_save(earlier_save)
  expect not tab.is_checked(switch) and marked(tab) == "A1:P"
  expect card(tab) == "Creature 2 of 10, Card total 40"
  expect frame_points(tab) == ["35"] and total(tab) == "35"
}

test "Tab goes from the curtain to the switch, where Space turns it and marks nothing" {
  set_time_limit(120s)
  tab = open_lane(false)
  tab.focus(css("#stage"))
  type_keys(tab, "left left space tab space")
  expect tab.is_checked(switch) and marks_in_row(tab, 4) == "..P.P.."
  tab.press("space")
  expect not tab.is_checked(switch) and marks_in_row(tab, 4) == "..P.P.."
}

test "a press on a gold mark changes neither it nor its mirror image" {
  set_time_limit(120s)
  tab = open_still()
  store(tab, in_the_lane())
  tab.click(switch)
  click(tab, "4")
  tab.click("Hint")
  click(tab, "A4")
  expect notice(tab) == "A4 must be a pin, because of roll 1." and worth_shown(tab) == 39
  expect marks_in_row(tab, 4) == "P......" and is_gold(tab, "A4")
}

// Rolls only the corner A1, and gives the mark that its count forces.
fn roll_the_corner(tab: BrowserTab) -> Str {
  click(tab, "A1", right: -0.82, down: 0.82)
  match notice(tab) {
    "Corner A1 knocked over 1 pin." => "P"
    "Corner A1 knocked over no pins." => "x"
    else => panic("{notice(tab)}")
  }
}

fn is_gold(tab: BrowserTab, name: Str) -> Bool {
  spot = color(tab, name)
  spot.r > 235 and spot.g > 190 and spot.b < 100
}

test "a hint marks only its own square, until the switch is turned on again" {
  set_time_limit(120s)
  tab = open_lane(true)
  forced = roll_the_corner(tab)
  tab.click("Hint")
  expect marked(tab) == "A1:{forced}" and is_gold(tab, "A1") and worth_shown(tab) == 39
  wait(1s)
  tab.click("Hint")
  expect notice(tab).starts_with("No hint yet.") and worth_shown(tab) == 39
  for _ in 0..2 { tab.click(switch) }
  expect marked(tab) == "A1:{forced} G1:{forced}" and is_gold(tab, "A1") and not is_gold(tab, "G1")
}

test "a hint mends a wrong mark and leaves its mirror image, which then changes alone" {
  set_time_limit(120s)
  tab = open_lane(true)
  forced = roll_the_corner(tab)
  (clicks, wrong, next) = if forced == "P" { ("A1 A1", "x", ".") } else { ("A1", "P", "x") }
  click(tab, clicks)
  expect marks_in_row(tab, 1) == "{wrong}.....{wrong}"
  tab.click("Hint")
  expect marked(tab) == "A1:{forced} G1:{wrong}" and is_gold(tab, "A1")
  click(tab, "G1 B3")
  expect marks_in_row(tab, 1) == "{forced}.....{next}" and marks_in_row(tab, 3) == ".P...P."
}

test "in a tab that's behind, the switch isn't turned, and shows how it stands" {
  set_time_limit(120s)
  tab = open_lane(false)
  var progress = saved_progress(tab)
  creature = progress.current
  progress.play(creature, game => game.mark(at("A1"), :pin))
  progress.set_mirroring(each(false, true))
  store(tab, progress, is_heard: false)
  tab.click(switch)
  expect notice(tab).starts_with("Another tab has played since")
  expect saved_progress(tab) == progress and tab.is_checked(switch) == progress.is_mirroring
}
