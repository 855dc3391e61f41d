// The second half of a double press does nothing on the stage.
import test_tabs { BrowserTab, css, wait }

import ./helpers { line }
import ./player {
  click, color, notice, open_frame, open_moving, open_still, point, saved_text, store, store_text,
  supplies,
}
import ./progress { Progress }

with test_tabs

test "a double click costs one ball and shows its count, and a click a second later is new" {
  tab = open_still()
  click(tab, "3 3")
  expect supplies(tab) == ["25", "3"] and notice(tab) == "Row 3 knocked over 5 pins."
  wait(1s)
  click(tab, "3")
  expect supplies(tab) == ["25", "3"] and notice(tab).contains("You get the ball back.")
}

test "a quick click on an arrow is a new one, if another click came between" {
  tab = open_still()
  click(tab, "3 C3 3")
  expect notice(tab).contains("You get the ball back.")
}

test "a double click on an arrow, with its ball still rolling, shows the first ball's count" {
  tab = open_moving()
  click(tab, "4 4")
  wait(1s)
  expect notice(tab) == "Row 4 knocked over 3 pins."
}

// What a click on row 3's arrow may meet.
table Situation | balls_used: Int | answer: Str {
  fresh_rack    | 0               | "Row 3 knocked over 5 pins."
  swept_line    | 1               | "You get the ball back."
  last_ball     | 25              | "Row 3 knocked over 5 pins. That was your last ball."
  no_balls      | 26              | "You're out of balls."
  missed_a_save | 1               | "Another tab has played since"
}

fn set_up(tab: BrowserTab, situation: Situation) {
  var progress = Progress()

  // Eight balls go to a rack, and none of them crosses E3.
  lines = "A1 A2 A4 A5".words().list().map(name => line(:row, name))
    + "A1 B1 C1 D1".words().list().map(name => line(:column, name))
  for ball in 0..situation.balls_used {
    if ball > 0 and ball % lines.size == 0 { progress.play(:frame(1), game => game.reset()) }
    next = if situation == :swept_line { line(:row, "A3") } else { lines[ball % lines.size] }
    progress.play(:frame(1), game => game.roll(next))
  }

  store_text(tab, none)
  tab.reload()
  store(tab, progress, is_heard: situation != :missed_a_save)
}

// The page's text, what it has saved, and the canvas's color where a ball would be aimed.
fn outcome(tab: BrowserTab) -> (Text, Text?, Int) {
  (tab.screen(), saved_text(tab), color(tab, "3", right: -0.2, down: 0.1).g)
}

test "a double click on an arrow ends just as one click does, whatever that click met" {
  set_time_limit(240s)
  (situation, is_still) = (Situation.all[each(0..Situation.all.size)], each(true, false))
  tab = open_frame(1)
  tab.set_reduced_motion(is_still)
  tab.set_frame_rate(4)
  set_up(tab, situation)
  click(tab, "3")
  wait(3s)
  expect notice(tab).contains(situation.answer)
  expected = outcome(tab)
  for pause in [0ms, 450ms] {
    set_up(tab, situation)
    click(tab, "3")
    wait(pause)
    tab.pointer_down()
    tab.pointer_up()
    wait(3s)
    expect outcome(tab) == expected
  }
}

test "a double click on Keep playing rolls no ball under the dialog" {
  tab = open_still()
  tab.click("Give up")
  tab.double_click("Keep playing")
  expect supplies(tab) == ["26", "3"]
  wait(500ms)
  tab.pointer_down()
  tab.pointer_up()
  expect supplies(tab) == ["25", "3"]
}

const ways_out = [
  ("How to play", "Back to the game"),
  ("Give up", "Keep playing"),
  ("How to play", "3"),
  ("How to play", "A3"),
]

test "however a dialog is closed by a double press, the game is left as it was" {
  set_time_limit(120s)
  (opener, way_out) = ways_out[each(0..ways_out.size)]
  is_button = way_out.size > 2
  tab = open_still()
  click(tab, "2")
  saved = saved_text(tab)
  if not is_button { point(tab, way_out) }
  tab.press_in(opener, "enter")
  if is_button { tab.hover(way_out) }
  for _ in 0..2 {
    tab.pointer_down()
    tab.pointer_up()
  }

  expect tab.count(css("dialog")) == 0
  expect saved_text(tab) == saved

  // A press that's meant for the stage still counts.
  click(tab, if is_button { "4" } else { "E1" })
  expect saved_text(tab) != saved
}
