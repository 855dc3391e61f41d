// Most of these play the first frame, whose heart is drawn in player.tests.
import test_tabs { BrowserTab, css }

import ./player {
  all_squares, boxes, cat, click, color, counts, duck, final_score, give_up, heart, marks_in_row,
  note, notice, open_frame, open_still, scores, supplies, win,
}

with test_tabs

test "a right first guess is a strike, and the curtain rises on the picture" {
  tab = open_still()
  expect tab.is_disabled("Guess")
  click(tab, "2 {heart}")
  tab.click("Guess")
  expect notice(tab) == "Strike! A heart, found with 1 ball."
  expect color(tab, "B1", right: 0.35).r == 0xf0 and color(tab, "C1", right: 0.35).r == 0x20
  click(tab, "3 A1")
  expect supplies(tab) == ["25", "3"] and not tab.is_visible("Guess")
}

test "a guess that breaks a count is turned back, and can still become a strike" {
  tab = open_still()
  click(tab, "5 2 C5 A2 B2")
  tab.click("Guess")
  expect notice(tab)
    == "That can't be it. Roll 2, along row 2, knocked over 5, but your guess has 2 there."
  expect boxes(tab) == 2
  expect counts(tab, "[aria-pressed=true]") == ["5"]
  click(tab, "C5 C5 A2 A2 B2 B2 {heart}")
  tab.click("Guess")
  expect notice(tab).starts_with("Strike!")
}

test "a guess that fits but is wrong earns one free roll, however often it's made" {
  tab = open_still()
  click(tab, "2 {heart} E5")
  tab.click("Guess")
  expect notice(tab)
    == "That fits every count, but it's wrong. On the house: corner E5 knocked over no pins."
  tab.click("Guess")
  expect counts(tab, ".free.broken") == ["0"] and boxes(tab) == 2
  expect supplies(tab) == ["25", "3"]
  click(tab, "E5")
  tab.click("Guess")
  expect notice(tab) == "Spare! A heart, found with 1 ball and 1 near miss."
  expect scores(tab) == ["/"]
}

test "the house resets the pins at its own cost, if the free roll needs them" {
  tab = open_still()
  click(tab, "1 {heart} A1 B1")
  tab.click("Guess")
  expect notice(tab).ends_with("after a free reset: corner A1 knocked over no pins.")
  expect supplies(tab) == ["25", "3"] and tab.texts(css(".rack h3")) == ["Rack 2", "Rack 1"]
}

test "a hint marks nothing until a count forces it, and then its mark stays" {
  tab = open_still()
  click(tab, "1")
  tab.click("Hint")
  expect notice(tab).starts_with("No hint yet.") and marks_in_row(tab, 1) == "....."
  click(tab, "3 D3 D3")
  tab.click("Hint")
  expect notice(tab) == "D3 must be a pin, because of roll 2."
  click(tab, "D3")
  expect marks_in_row(tab, 3) == "...P."
  win(tab)
  expect notice(tab) == "Spare! A heart, found with 2 balls and 1 hint."
}

test "giving up asks first, and then shows the picture with the wrong marks ringed" {
  tab = open_still()
  click(tab, "A1 B1")
  tab.click("Give up")
  tab.click("Keep playing")
  expect color(tab, "C3").r < 200 and tab.is_enabled("Guess")
  give_up(tab)
  expect notice(tab) == "It was a heart. Any marks that were wrong are ringed."
  expect color(tab, "A1", right: 0.45).b > 240 and color(tab, "B1", right: 0.45).b < 100
}

test "a double click takes one hint, and doesn't run on past the ending" {
  tab = open_still()
  click(tab, "2")
  tab.double_click("Hint")
  expect marks_in_row(tab, 2) == "P...."
  click(tab, heart)
  tab.double_click("Guess")
  expect tab.texts(css("h2")) == ["Frame 1"] and notice(tab).starts_with("Spare!")
}

test "a hint's rolls take over the curtain, until the player goes back to the rack" {
  tab = open_still()
  click(tab, "2 4")
  tab.click("Hint")
  expect color(tab, "C4", down: 0.2).g < 40 and color(tab, "C2", down: 0.2).g > 80
  tab.click("Back to rack 1")
  expect color(tab, "C4", down: 0.2).g > 80
}

fn spend_all_of_frame_3() -> BrowserTab {
  tab = open_frame(3)
  for rack in 1..=3 {
    click(tab, if rack < 3 { "1 2 3 4 A B C D E" } else { "1 2 3 4" })
    if rack < 3 { tab.click("Reset pins") }
  }

  tab
}

test "when the balls and resets are spent, the page says so and a guess can still win" {
  tab = spend_all_of_frame_3()
  expect notice(tab) == "Row 4 knocked over 3 pins. That was your last ball."
  expect supplies(tab) == ["0", "0"] and tab.is_disabled("Reset pins")
  click(tab, "5")
  expect notice(tab).starts_with("You're out of balls.") and boxes(tab) == 22
  win(tab, note)
  expect notice(tab) == "Strike! A musical note, found with 22 balls."
}

test "with no ball or reset left, a near miss still gets a free reset and a free roll" {
  set_time_limit(120s)
  tab = spend_all_of_frame_3()
  click(tab, "C1 E1 C2 E2 C3 A4 B4 C4 A5 B5 C5")
  tab.click("Guess")
  expect notice(tab)
    == "That fits every count, but it's wrong. On the house, after a free reset: corner E1 knocked over no pins."
  win(tab, "E1 D1")
  expect notice(tab).starts_with("Spare!")
  expect final_score(tab)
    == "You scored 7 points. The house took 14 balls, for 18 points. The house won."
}

test "a hint is gold, and names all the rolls that it takes" {
  tab = open_still()
  click(tab, "1")
  tab.click("Reset pins")
  click(tab, "A 1")
  tab.click("Hint")
  expect notice(tab) == "A1 must be empty, because of rolls 1 and 3 together."
  expect color(tab, "A1").b == 0x40
}

test "a larger frame is won only once its far corner is right, and then shows just its pins" {
  set_time_limit(120s)
  (number, pins, corner) = each((4, duck, "F6"), (9, cat, "G7"))
  tab = open_frame(number)
  click(tab, "{pins} {corner}")
  tab.click("Guess")
  expect notice(tab).ends_with("On the house: corner {corner} knocked over no pins.")
  click(tab, corner)
  tab.click("Guess")
  expect notice(tab).starts_with("Spare!")
  expect all_squares(tab).filter(name => color(tab, name, right: 0.35).r != 0x20).join(" ") == pins
}
