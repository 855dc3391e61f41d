// What's behind the curtain.
import browser

import ../board { Square }
import ../layout { Point, center_of }
import ../marks { Mark, Marks }
import ../pictures { Picture }
import ./brush { Pen, cream }
import ./chalk
import ./props

pub fn picture(pen: Pen, picture: Picture, marks: Marks) {
  size = F64(picture.side())
  pen.fill_style = "#140c1c"
  pen.fill_rect(0, 0, size, size)
  for square in board.squares(picture.side()) {
    color = picture.color(square)
    tile(pen, center_of(square), color else "#20162b")
    if color is not none { props.pin(pen, center_of(square), 0.74, cream) }

    // A player who gave up is shown where their marks had gone wrong.
    if marks[square] == (if color is none { Mark.pin } else { Mark.gap }) {
      chalk.outline(pen, square, "white")
      chalk.correction(pen, square, marks[square])
    }
  }
}

fn tile(pen: Pen, center: Point, color: Str) {
  pen.fill_style = color
  pen.begin_path()
  pen.round_rect(center.x - 0.48, center.y - 0.48, 0.96, 0.96, 0.1)
  pen.fill()
}
