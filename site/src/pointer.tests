// These try every square and every arrow, on a board of each size.
import test_tabs { BrowserTab, wait }

import ./helpers { line }
import ./pictures { Puzzle }
import ./player {
  all_squares, click, color, give_up, mark_at, name_at, notice, open_frame, point, saved_text,
  side_of, store, store_text,
}
import ./progress { Progress }

with test_tabs

test "clicks take each square from blank to pin, to gap and back" {
  set_time_limit(240s)
  tab = open_frame(each(1, 4, 7))
  squares = all_squares(tab)
  for (before, after) in [(".", "P"), ("P", "x"), ("x", ".")] {
    for name in squares {
      expect (name, mark_at(tab, name)) == (name, before)
      click(tab, name)
      expect (name, mark_at(tab, name)) == (name, after)
    }
  }
}

test "a drag marks every square that it crosses, right out to the corners" {
  set_time_limit(240s)
  tab = open_frame(each(1, 4, 7))
  squares = all_squares(tab)
  for (after, corner) in [("P", 0.45), ("x", -0.45)] {
    point(tab, "A1")
    tab.pointer_down()
    for name in squares { point(tab, name, right: corner, down: corner) }
    tab.pointer_up()
    expect squares.filter(name => mark_at(tab, name) != after) == []
  }
}

test "a straight drag marks just the squares on its way, however far the pointer jumps" {
  set_time_limit(240s)
  (right, down, stride) = each((1, 0, 2), (0, -1, 3), (1, 1, 6), (-1, 1, 2))
  tab = open_frame(7)
  path = List.filled_by(7, step => name_at(3 + right * (step - 3), 3 + down * (step - 3)))
  point(tab, path[0])
  tab.pointer_down()
  for step in stride..7 by stride { point(tab, path[step]) }
  tab.pointer_up()
  expect all_squares(tab).filter(name => mark_at(tab, name) == "P").sorted() == path.sorted()
}

// What the page should say of a ball that enters a fresh rack at a square, and goes on in steps.
fn walked(rows: [Text], entry: (Int, Int), right: Int, down: Int) -> Text {
  var path = List<(Int, Int)>(), x = entry.0, y = entry.1
  while 0 <= x < rows.size and 0 <= y < rows.size {
    path.push((x, y))
    x += right
    y += down
  }

  count = path.count(((column, row)) => rows[row][column] != '.')
  ends = path.sorted().map(((column, row)) => name_at(column, row))
  line = if down == 0 {
    "Row {ends[0][1..]}"
  } else if right == 0 {
    "Column {ends[0][..1]}"
  } else if ends.size == 1 {
    "Corner {ends[0]}"
  } else {
    "Diagonal {ends[0]}–{ends[ends.size - 1]}"
  }

  "{line} knocked over {if count == 0 { "no pins" } else { count.with_noun("pin", "pins") }}."
}

type Edge = top | right | bottom | left

// The steps of an edge's straight arrows, and of its slanted ones.
table steps_from(edge: Edge) -> [(Int, Int); 2] {
  :top    => [(0, 1), (1, 1)]
  :right  => [(-1, 0), (-1, 1)]
  :bottom => [(0, -1), (-1, -1)]
  :left   => [(1, 0), (1, -1)]
}

test "each arrow rolls along the line that it points down" {
  set_time_limit(240s)
  number = each(2, 4, 9)
  (tab, rows) = (open_frame(number), Puzzle.frame(number).picture().rows)
  last = side_of(tab) - 1
  for edge in Edge.all {
    for (right, down) in steps_from(edge) {
      back = if right == 0 or down == 0 { -1.36 } else { -0.82 }
      for index in 0..=last {
        entry = match edge {
          :top => (index, 0)
          :right => (last, index)
          :bottom => (index, last)
          :left => (0, index)
        }

        click(tab, name_at(entry.0, entry.1), right: back * F64(right), down: back * F64(down))
        expect notice(tab) == walked(rows, entry, right, down)
      }

      give_up(tab)
      tab.click("Play it again")
    }
  }
}

// What a click on row 3's arrow may meet.
table Situation | balls_used: Int | answer: Str {
  fresh_rack    | 0               | "Row 3 knocked over 5 pins."
  swept_line    | 1               | "You get the ball back."
  last_ball     | 25              | "Row 3 knocked over 5 pins. That was your last ball."
  no_balls      | 26              | "You're out of balls."
  missed_a_save | 1               | "Another tab has played since"
}

fn set_up(tab: BrowserTab, situation: Situation) {
  var progress = Progress()

  // Eight balls go to a rack, and none of them crosses E3.
  lines = "A1 A2 A4 A5".words().list().map(name => line(:row, name))
    + "A1 B1 C1 D1".words().list().map(name => line(:column, name))
  for ball in 0..situation.balls_used {
    if ball > 0 and ball % lines.size == 0 { progress.play(:frame(1), game => game.reset()) }
    next = if situation == :swept_line { line(:row, "A3") } else { lines[ball % lines.size] }
    progress.play(:frame(1), game => game.roll(next))
  }

  store_text(tab, none)
  tab.reload()
  store(tab, progress, is_heard: situation != :missed_a_save)
}

// The page's text, what it has saved, and the canvas's color where a ball would be aimed.
fn outcome(tab: BrowserTab) -> (Text, Text?, Int) {
  (tab.screen(), saved_text(tab), color(tab, "3", right: -0.2, down: 0.1).g)
}

test "a double click on an arrow ends just as one click does, whatever that click met" {
  set_time_limit(240s)
  (situation, is_still) = (Situation.all[each(0..Situation.all.size)], each(true, false))
  tab = open_frame(1)
  tab.set_reduced_motion(is_still)
  tab.set_frame_rate(4)
  set_up(tab, situation)
  click(tab, "3")
  wait(3s)
  expect notice(tab).contains(situation.answer)
  expected = outcome(tab)
  for pause in [0ms, 450ms] {
    set_up(tab, situation)
    click(tab, "3")
    wait(pause)
    tab.pointer_down()
    tab.pointer_up()
    wait(3s)
    expect outcome(tab) == expected
  }
}
