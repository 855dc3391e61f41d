import test_tabs { css }

import ./player { click, open_still }

with test_tabs

test "the steps make way for the first count, and stay in the help" {
  tab = open_still()
  expect tab.count(css(".steps li")) == 4
  click(tab, "1")
  expect tab.count(css(".steps li")) == 0
  tab.click("How to play")
  expect tab.count(css(".steps li")) == 4 and tab.is_visible("Roll along the column")
  tab.click("Back to the game")
  expect tab.count(css("dialog")) == 0
}

test "the help explains the points and the house" {
  tab = open_still()
  tab.click("How to play")
  help = tab.texts(css("dialog")).join("")
  expect help.contains(
    "scores 10 points, plus 1 for each ball left, less 2 for each hint and 3 for"
  )
  expect help.contains("The house bowls each puzzle blind") and help.contains("Watch the house")
}

test "the help explains the switch" {
  tab = open_still()
  tab.click("How to play")
  expect tab.texts(css("dialog h3")).has("Mirror my marks")
  expect tab.has_text(css("dialog"), "copies each mark to its mirror image")
  expect tab.has_text(css("dialog"), "A hint marks just its own square")
}
