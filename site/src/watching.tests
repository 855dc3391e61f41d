// Watching the house. These go by what the page shows, and by pictures that were copied by hand.
import test_tabs { BrowserTab, css, wait }

import ./player {
  all_squares, boxes, cat, click, color, final_score, frame_points, give_up, heading, heart,
  mark_at, marks_in_row, name_at, notice, open_frame, open_moving, open_still, saved_progress,
  saved_text, store, store_text, supplies, total, win,
}

with test_tabs

fn watch(tab: BrowserTab) {
  give_up(tab)
  tab.click("Watch the house")
}

fn marks(tab: BrowserTab) -> List<Text> { List.filled_by(7, row => marks_in_row(tab, row + 1)) }

// What the notice says at each step, to the end.
fn story(tab: BrowserTab) -> List<Text> {
  var told = List<Text>()
  while tab.is_enabled("Next") {
    tab.click("Next")
    told.push(notice(tab))
  }

  told
}

// The squares of a 7×7 board along a line such as "Row 2", "Corner A7" or "Diagonal A4–D1".
fn squares_along(kind: Str, name: Str) -> List<Text> {
  if kind == "Row" {
    return List.filled_by(7, column => name_at(column, Int(name[0] - '1')))
  }

  if kind == "Column" { return List.filled_by(7, row => "{name}{row + 1}") }
  (column, row) = (Int(name[0] - 'A'), Int(name[1] - '1'))
  slope = if name[name.size - 1] > name[1] { 1 } else { -1 }
  length = Int(name[name.size - 2] - name[0]) + 1
  List.filled_by(length, step => name_at(column + step, row + slope * step))
}

test "each of the house's counts is the pins then standing, and it ends on the picture" {
  set_time_limit(240s)
  tab = open_frame(9)
  click(tab, "1 B2")
  give_up(tab)
  (ending, saved) = (tab.screen(), saved_text(tab))
  expect final_score(tab).contains("The house took 28 balls, for 24 points.")
  tab.click("Watch the house")
  expect heading(tab) == "Frame 9, the house's game" and tab.is_disabled("Previous")
  expect supplies(tab) == ["42", "2"] and boxes(tab) == 0
  expect marks(tab).all(row => row == ".......") and tab.is_focused("Next")

  pins = cat.words().list().map(name => "{name}")
  var standing = copy pins, balls = 0, resets = 0, forced = 0, told = List<Text>()
  while tab.is_enabled("Next") {
    expect final_score(tab) == ""
    tab.click("Next")
    told.push(notice(tab))
    (move, some(news)) = notice(tab).cut_text(". That forces ") else panic("{notice(tab)}")
    forced += news.replace("no ", "0 ").cut(' ').0.to_int() else panic("{news}")
    if move.replace(" no ", " 0 ").words().list() is [kind, name, "knocked", "over", count, _] {
      crossed = squares_along(kind, name)
      expect count.to_int() == standing.count(pin => crossed.has(pin))
      standing.retain(pin => not crossed.has(pin))
      balls += 1
      expect tab.texts(css(".rack:first-child li:last-child b")) == [count]
    } else {
      expect move == "The house resets the pins"
      standing = copy pins
      resets += 1
    }

    expect supplies(tab) == ["{42 - balls}", "{2 - resets}"] and boxes(tab) == balls
    if told.size is 12 | 22 | 29 {
      marked = all_squares(tab).filter(name => mark_at(tab, name) != ".")
      expect marked.size == forced
      expect marked.all(name => (mark_at(tab, name) == "P") == pins.has(name))
    }
  }

  expect forced == 49
    and final_score(tab) == "The house took {balls} balls, for {52 - balls} points."
  expect balls == 28 and tab.count(css(".count-box.met")) == 28
  expect all_squares(tab).filter(name => color(tab, name, right: 0.35).r != 0x20) == pins

  last = tab.screen()
  tab.click("Previous")
  expect notice(tab) == told[told.size - 2] and boxes(tab) == 27 and mark_at(tab, "B2") == "P"
  tab.click("Next")
  expect tab.screen() == last
  tab.click("Back to my game")
  expect tab.screen() == ending and boxes(tab) == 1 and saved_text(tab) == saved

  tab.click("Play it again")
  click(tab, "A 4")
  watch(tab)
  expect heading(tab) == "Frame 9, the house's game" and story(tab) == told
}

test "while watching, no press or key rolls or marks" {
  tab = open_still()
  watch(tab)
  tab.click("Next")
  (seen, saved) = (tab.screen(), saved_text(tab))
  click(tab, "1 E A1")
  tab.right_click(css("#stage"))
  for key in "up up space 1 2 r h g".words() { tab.press_in(css("#stage"), key) }
  expect tab.screen() == seen and saved_text(tab) == saved
  expect mark_at(tab, "A1") == "."
}

test "the house's count and marks wait for its ball, and the player's points never do" {
  set_time_limit(240s)
  tab = open_moving()
  win(tab)
  tab.click("Watch the house")
  wait(1s)
  always(
    () => frame_points(tab) == ["36"] and total(tab) == "36" and tab.count(css("svg.face")) == 1,
    () => {
      for _ in 0..10 { tab.click("Next") }
      wait(2s)
      (blanks, before) = (tab.count(css(".is-blank")), boxes(tab))
      tab.click("Next")
      expect tab.is_disabled("Next")
      wait(400ms)
      expect notice(tab) == "…"
        and boxes(tab) == before
        and tab.count(css(".is-blank")) == blanks > 0
      wait(700ms)

      // Its marks are the heart, and the curtain is still down.
      expect boxes(tab) == before + 1 and final_score(tab) == ""
      expect all_squares(tab).filter(name => mark_at(tab, name) == "P").join(" ") == heart
      expect color(tab, "C5", right: 0.45, down: 0.3).r != 0xf0
      wait(3s)
    },
  )

  expect color(tab, "C5", right: 0.45, down: 0.3).r == 0xf0
  expect final_score(tab) == "The house took 10 balls, for 26 points."
}

test "the house bowls two creatures alike while their counts agree, and its marks mirror" {
  set_time_limit(240s)
  (tab, other) = (open_still(), open_still())
  tab.click("Open lane")
  watch(tab)
  first = story(tab)
  tab.click("Back to my game")
  tab.click("New creature")
  watch(tab)
  expect heading(tab) == "Open lane, the house's game"
  var have_agreed = true
  for told in first[..8] {
    tab.click("Next")
    if have_agreed {
      expect notice(tab).cut_text(" knocked").0 == told.cut_text(" knocked").0
    }

    have_agreed = have_agreed and notice(tab) == told
  }

  expect not have_agreed and marks(tab).join("").contains("P")
  expect marks(tab).all(row => row.bytes == row.bytes.reversed())

  other.click("Play it again")
  expect heading(tab) == "Open lane, practice" and supplies(tab) == ["32", "2"] and boxes(tab) == 0
  expect marks(tab).all(row => row == ".......") and not tab.screen().contains("house")
  give_up(other)
  expect heading(tab) == "Open lane, practice" and tab.is_visible("Watch the house")
}

test "a reload or opening another puzzle ends the watching, here or in another tab" {
  set_time_limit(120s)
  (tab, other) = (open_still(), open_still())
  give_up(tab)
  tab.click("Frame 10")
  give_up(tab)
  for way_out in ["reload", "here", "elsewhere"] {
    tab.click("Watch the house")
    for _ in 0..14 { tab.click("Next") }
    for each_tab in [tab, other] { each_tab.click("Frame 10, conceded") }
    expect boxes(tab) > 10 and boxes(other) == 0
    match way_out {
      "reload" => tab.reload()
      "here" => tab.click("Frame 1, conceded")
      else => other.click("Frame 1, conceded")
    }

    expect boxes(tab) == 0 and not heading(tab).contains("house")
    tab.click("Frame 10, conceded")
    expect heading(tab) == "Frame 10" and boxes(tab) == 0
  }
}

test "a tab that missed the start of a practice game shows no more of the house's" {
  tab = open_still()
  give_up(tab)
  press = each("Watch the house", "Next", "Previous")
  if press != "Watch the house" {
    tab.click("Watch the house")
    tab.click("Next")
  }

  var progress = saved_progress(tab)
  progress.start_over(:frame(1))
  store(tab, progress, is_heard: false)
  tab.click(press)
  expect heading(tab) == "Frame 1, practice" and boxes(tab) == 0
  expect notice(tab).starts_with("Another tab has played since")
}

test "the watching doesn't come back in a tab that missed the erasing of its save" {
  tab = open_still()
  watch(tab)
  store_text(tab, none, is_heard: false)
  tab.click("Next")
  expect notice(tab).starts_with("Another tab has played since")
  wait(1s)
  give_up(tab)
  expect heading(tab) == "Frame 1" and tab.is_visible("Watch the house")
}
