// The chalk tracks that show which squares each ball counted.
import browser

import ../board { Direction, Side, Square }
import ../layout { Arrow, center_of }
import ../placing { Placed }
import ./brush { Pen, color_of, disc, ink, segment, write }

table shade_of(direction: Direction) -> Literal {
  :row     => "#8f5f1c"
  :column  => "#24598a"
  :falling => "#2c6b3c"
  :rising  => "#64419a"
}

// A thin thread joins all of a ball's squares, and a broad band covers each unbroken run of them.
pub fn track(pen: Pen, placed: Placed, strength: F64) {
  (line, squares) = (placed.roll.line, placed.roll.squares)
  first = squares.first() else return
  pen.save()
  pen.translate(placed.shift.x, placed.shift.y)
  pen.global_alpha = strength
  pen.stroke_style = color_of(line.direction)
  segment(pen, center_of(first), center_of(squares[squares.size - 1]), 0.035)
  pen.begin_path()
  for index, square in squares {
    center = center_of(square)
    if index == 0 or not are_neighbors(squares[index - 1], square) {
      pen.move_to(center.x, center.y)
    }

    // A run of one square needs some length, or it wouldn't be drawn.
    pen.line_to(center.x + 0.001, center.y)
  }

  pen.line_width = placed.width
  pen.stroke()
  pen.stroke_style = shade_of(line.direction)
  pen.line_width = placed.width - 0.06
  pen.stroke()
  pen.restore()
}

fn are_neighbors(a: Square, b: Square) -> Bool { center_of(a).distance_to(center_of(b)) < 1.5 }

pub fn badge(pen: Pen, placed: Placed) {
  // It shows one number, which is the roll's count.
  claim write.calls.size == 1
  claim before write(_, text, _, _) { text == "{placed.roll.count}" }

  (roll, center) = (placed.roll, placed.badge)
  pen.fill_style = ink
  disc(pen, center, 0.19)
  pen.fill_style = color_of(roll.line.direction)
  disc(pen, center, 0.165)
  pen.fill_style = ink
  write(pen, "{roll.count}", center, 0.26)
}

// Shows where a ball would go, and rings the squares that it would count.
pub fn aim(pen: Pen, arrow: Arrow, unswept: [Square], side: Side) {
  pen.save()
  pen.stroke_style = "white"
  pen.set_line_dash([0.001, 0.16])
  segment(pen, arrow.position, arrow.landing(side), 0.06)
  pen.set_line_dash([])
  pen.line_width = 0.04
  pen.fill_style = "rgb(255 255 255 / 0.16)"
  for square in unswept {
    disc(pen, center_of(square), 0.4)
    pen.stroke()
  }

  pen.restore()
}
