// The ball and the pins.
import browser

import ../layout { Point }
import ./brush { Pen, disc }

pub const ball_radius = 0.3

// The finger holes go round as `turn` grows, in the direction of the heading.
pub fn ball(pen: Pen, center: Point, heading: Point, turn: F64) {
  pen.save()
  pen.translate(center.x, center.y)
  pen.fill_style = "rgb(30 8 4 / 0.35)"
  disc(pen, Point { x: 0.04, y: 0.06 }, ball_radius)
  gloss = pen.create_radial_gradient(-0.1, -0.12, 0.01, 0, 0, ball_radius * 1.1)
  gloss.add_color_stop(0, "#bfe6ff")
  gloss.add_color_stop(0.3, "#2f78d6")
  gloss.add_color_stop(1, "#0b1a4a")
  pen.fill_style = gloss
  disc(pen, Point { x: 0.0, y: 0.0 }, ball_radius)
  pen.clip()
  pen.rotate(heading.angle())
  pen.fill_style = "#070d26"
  for (ahead, across) in [(0.5, -0.065), (0.5, 0.065), (-0.1, 0.0)] {
    angle = turn + ahead
    if angle.cos() > 0.0 {
      disc(pen, Point { x: angle.sin() * ball_radius, y: across }, 0.04)
    }
  }

  pen.restore()
}
