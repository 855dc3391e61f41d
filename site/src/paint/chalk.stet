// The player's marks. Those that a hint made are gold.
import browser

import ../board { Square }
import ../layout { Point, center_of }
import ../marks { Mark }
import ./brush { Pen, cream, segment }
import ./props

const gold = "#ffcf40"

pub fn mark(pen: Pen, square: Square, mark: Mark, is_hinted: Bool) {
  color = if is_hinted { gold } else { cream }
  match mark {
    :blank => {}
    :pin => props.pin(pen, center_of(square), 0.72, color)
    :gap => {
      cross(pen, center_of(square), "rgb(36 8 16 / 0.6)", 0.11)
      cross(pen, center_of(square), color, 0.055)
    }
  }
}

fn cross(pen: Pen, center: Point, color: Str, width: F64) {
  pen.stroke_style = color
  for arm in [Point { x: 1.0, y: 1.0 }, Point { x: 1.0, y: -1.0 }] {
    segment(pen, center.moved(arm, -0.1), center.moved(arm, 0.1), width)
  }
}

pub fn outline(pen: Pen, square: Square, color: Str) {
  center = center_of(square)
  pen.stroke_style = color
  pen.line_width = 0.045
  pen.begin_path()
  pen.round_rect(center.x - 0.45, center.y - 0.45, 0.9, 0.9, 0.12)
  pen.stroke()
}

// A small copy of a mark, in the corner of its square.
pub fn correction(pen: Pen, square: Square, mark: Mark) {
  corner = center_of(square).moved(Point { x: 1.0, y: -1.0 }, 0.25)
  if mark == :pin { props.pin(pen, corner, 0.3, cream) } else { cross(pen, corner, "white", 0.05) }
}
