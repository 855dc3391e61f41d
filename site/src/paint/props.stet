// The ball and the pins.
import browser

import ../layout { Point }
import ./brush { Pen, disc }

const ball_radius = 0.3

// The finger holes go round as `turn` grows, in the direction of the heading.
pub fn ball(pen: Pen, center: Point, heading: Point, turn: F64, is_golden: Bool = false) {
  pen.save()
  pen.translate(center.x, center.y)
  pen.fill_style = "rgb(30 8 4 / 0.35)"
  disc(pen, Point { x: 0.04, y: 0.06 }, ball_radius)
  gloss = pen.create_radial_gradient(-0.1, -0.12, 0.01, 0, 0, ball_radius * 1.1)
  gloss.add_color_stop(0, if is_golden { "#fffbe0" } else { "#bfe6ff" })
  gloss.add_color_stop(0.3, if is_golden { "#ffc61f" } else { "#2f78d6" })
  gloss.add_color_stop(1, if is_golden { "#7a4300" } else { "#0b1a4a" })
  pen.fill_style = gloss
  disc(pen, Point { x: 0.0, y: 0.0 }, ball_radius)
  pen.clip()
  pen.rotate(heading.angle())
  pen.fill_style = "#070d26"
  for (ahead, across) in [(0.5, -0.065), (0.5, 0.065), (-0.1, 0.0)] {
    angle = turn + ahead
    if angle.cos() > 0.0 {
      disc(pen, Point { x: angle.sin() * ball_radius, y: across }, 0.04)
    }
  }

  pen.restore()
}

// A pin that's one unit tall, with its middle at the origin.
const pin_outline = "M 0 -.5 C .07 -.5 .105 -.45 .105 -.39 C .105 -.32 .07 -.28 .07 -.21"
  + " C .07 -.08 .2 0 .2 .19 C .2 .32 .15 .42 .11 .5 H -.11 C -.15 .42 -.2 .32 -.2 .19"
  + " C -.2 0 -.07 -.08 -.07 -.21 C -.07 -.28 -.105 -.32 -.105 -.39 C -.105 -.45 -.07 -.5 0 -.5 Z"

pub fn pin(pen: Pen, center: Point, height: F64, color: Str) {
  outline = Path2D(pin_outline)
  pen.save()
  pen.translate(center.x, center.y)
  pen.scale(height, height)
  pen.stroke_style = "rgb(36 8 16 / 0.7)"
  pen.line_width = 0.06
  pen.stroke(outline)
  pen.fill_style = color
  pen.fill(outline)
  pen.clip(outline, :nonzero)
  pen.fill_style = "#d8233c"
  pen.fill_rect(-0.2, -0.27, 0.4, 0.05)
  pen.fill_rect(-0.2, -0.18, 0.4, 0.05)
  shade = pen.create_linear_gradient(-0.05, 0, 0.2, 0)
  shade.add_color_stop(0, "rgb(70 30 40 / 0)")
  shade.add_color_stop(1, "rgb(70 30 40 / 0.35)")
  pen.fill_style = shade
  pen.fill_rect(-0.2, -0.5, 0.4, 1)
  pen.restore()
}
