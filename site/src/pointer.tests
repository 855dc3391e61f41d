// Marking and rolling with a mouse. Fingers are in touch.tests and pinch.tests, and the scripts in
// test/ have what a page test can't press.
import test_tabs { css }

import ./pictures { Puzzle }
import ./player {
  all_squares, click, give_up, mark_at, marks_in_row, name_at, notice, open_frame, open_still,
  point, side_of, supplies,
}

with test_tabs

test "clicks in quick succession all count, and leave the squares around them blank" {
  tab = open_still()
  click(tab, "A2 B2 B2 C2 C2 C2 E2")
  expect marks_in_row(tab, 2) == "Px..P" and marks_in_row(tab, 1) == "....."
}

test "clicks take each square from blank to pin, to gap and back" {
  set_time_limit(240s)
  tab = open_frame(each(1, 4, 7))
  squares = all_squares(tab)
  for (before, after) in [(".", "P"), ("P", "x"), ("x", ".")] {
    for name in squares {
      expect (name, mark_at(tab, name)) == (name, before)
      click(tab, name)
      expect (name, mark_at(tab, name)) == (name, after)
    }
  }
}

test "a right click marks a gap, or rubs one out" {
  tab = open_still()
  tab.right_click(css("#stage"))
  expect marks_in_row(tab, 3) == "..x.."
  tab.right_click(css("#stage"))
  expect marks_in_row(tab, 3) == "....."
}

test "a drag marks the blanks that it crosses, rolls nothing, and ends when it's let go" {
  tab = open_still()
  click(tab, "B3 B3")
  point(tab, "D3")
  tab.pointer_down()
  for name in ["C3", "D3", "C3", "B3", "A3", "3"] { point(tab, name) }
  tab.pointer_up()
  point(tab, "E3")
  expect marks_in_row(tab, 3) == "PxPP." and supplies(tab) == ["26", "3"]
}

test "a drag marks every square that it crosses, right out to the corners" {
  set_time_limit(240s)
  tab = open_frame(each(1, 4, 7))
  squares = all_squares(tab)
  for (after, corner) in [("P", 0.45), ("x", -0.45)] {
    point(tab, "A1")
    tab.pointer_down()
    for name in squares { point(tab, name, right: corner, down: corner) }
    tab.pointer_up()
    expect squares.filter(name => mark_at(tab, name) != after) == []
  }
}

test "a drag from edge to edge in one jump marks the whole row" {
  tab = open_still()
  point(tab, "A2")
  tab.pointer_down()
  point(tab, "E2")
  tab.pointer_up()
  expect marks_in_row(tab, 2) == "PPPPP"
}

test "a straight drag marks just the squares on its way, however far the pointer jumps" {
  set_time_limit(240s)
  (right, down, stride) = each((1, 0, 2), (0, -1, 3), (1, 1, 6), (-1, 1, 2))
  tab = open_frame(7)
  path = List.filled_by(7, step => name_at(3 + right * (step - 3), 3 + down * (step - 3)))
  point(tab, path[0])
  tab.pointer_down()
  for step in stride..7 by stride { point(tab, path[step]) }
  tab.pointer_up()
  expect all_squares(tab).filter(name => mark_at(tab, name) == "P").sorted() == path.sorted()
}

// What the page should say of a ball that enters a fresh rack at a square, and goes on in steps.
fn walked(rows: [Text], entry: (Int, Int), right: Int, down: Int) -> Text {
  var path = List<(Int, Int)>(), x = entry.0, y = entry.1
  while 0 <= x < rows.size and 0 <= y < rows.size {
    path.push((x, y))
    x += right
    y += down
  }

  count = path.count(((column, row)) => rows[row][column] != '.')
  ends = path.sorted().map(((column, row)) => name_at(column, row))
  line = if down == 0 {
    "Row {ends[0][1..]}"
  } else if right == 0 {
    "Column {ends[0][..1]}"
  } else if ends.size == 1 {
    "Corner {ends[0]}"
  } else {
    "Diagonal {ends[0]}–{ends[ends.size - 1]}"
  }

  "{line} knocked over {if count == 0 { "no pins" } else { count.with_noun("pin", "pins") }}."
}

type Edge = top | right | bottom | left

// The steps of an edge's straight arrows, and of its slanted ones.
table steps_from(edge: Edge) -> [(Int, Int); 2] {
  :top    => [(0, 1), (1, 1)]
  :right  => [(-1, 0), (-1, 1)]
  :bottom => [(0, -1), (-1, -1)]
  :left   => [(1, 0), (1, -1)]
}

test "each arrow rolls along the line that it points down" {
  set_time_limit(240s)
  number = each(2, 4, 9)
  (tab, rows) = (open_frame(number), Puzzle.frame(number).picture().rows)
  last = side_of(tab) - 1
  for edge in Edge.all {
    for (right, down) in steps_from(edge) {
      back = if right == 0 or down == 0 { -1.36 } else { -0.82 }
      for index in 0..=last {
        entry = match edge {
          :top => (index, 0)
          :right => (last, index)
          :bottom => (index, last)
          :left => (0, index)
        }

        click(tab, name_at(entry.0, entry.1), right: back * F64(right), down: back * F64(down))
        expect notice(tab) == walked(rows, entry, right, down)
      }

      give_up(tab)
      tab.click("Play it again")
    }
  }
}

test "a slanted arrow's ball doesn't count a pin that has fallen to another" {
  tab = open_still()
  click(tab, "B1", right: -0.82, down: -0.82)
  expect notice(tab) == "Diagonal B1–E4 knocked over 3 pins."
  click(tab, "A4", right: -0.82, down: 0.82)
  expect notice(tab) == "Diagonal A4–D1 knocked over 2 pins."
}

test "a press that slides off its arrow rolls nothing" {
  tab = open_still()
  point(tab, "3")
  tab.pointer_down()
  point(tab, "4")
  tab.pointer_up()
  expect supplies(tab) == ["26", "3"]
}
