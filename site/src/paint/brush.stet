// Small shapes that the stage is painted with. All sizes are in squares.
import browser
import math { tau }

import ../board { Direction }
import ../layout { Point }

pub type Pen = CanvasRenderingContext2D

pub const brass = "#e7b955"
pub const ink = "#24101a"
pub const cream = "#fff6e3"

pub table color_of(direction: Direction) -> Literal {
  :row     => "#ffd166"
  :column  => "#7fd6ff"
  :falling => "#9be88c"
  :rising  => "#dcb0ff"
}

pub fn disc(pen: Pen, center: Point, radius: F64) {
  pen.begin_path()
  pen.arc(center.x, center.y, radius, 0, tau)
  pen.fill()
}

pub fn segment(pen: Pen, from: Point, to: Point, width: F64) {
  pen.line_width = width
  pen.begin_path()
  pen.move_to(from.x, from.y)
  pen.line_to(to.x, to.y)
  pen.stroke()
}

// Browsers set very small fonts badly, so the text is set large and then scaled down.
pub fn write(pen: Pen, text: Str, center: Point, height: F64) {
  pen.save()
  pen.translate(center.x, center.y)
  pen.scale(height / 100.0, height / 100.0)
  pen.font = "bold 100px system-ui, sans-serif"
  pen.text_align = :center
  pen.fill_text(text, 0, 36)
  pen.restore()
}

// A number from 0 to 1 that looks random, but is always the same for the same seed.
pub fn noise(seed: Int) -> F64 {
  wave = (F64(seed) * 12.9898 + 4.1).sin() * 43758.5453
  wave - wave.floor()
}
