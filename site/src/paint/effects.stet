// The things that move. Each is given how far it has got, from 0 to 1.
import browser
import math

import ../board { Side }
import ../layout { Arrow, Point, margin, stage_width }
import ./brush { Pen, brass, color_of, disc, ink, noise, write }

const confetti_count = 110

pub fn eased(progress: F64) -> F64 { progress * progress * (3.0 - 2.0 * progress) }

// The ball moves at the same pace whatever it hits, so that it gives no pin's place away.
pub fn ball_position(arrow: Arrow, side: Side, progress: F64) -> Point {
  arrow.position.toward(arrow.landing(side), progress)
}

// The lump that a ball makes in the curtain.
pub fn bulge(pen: Pen, center: Point) {
  glow(pen, center.moved(Point { x: 1.0, y: 1.0 }, 0.14), 0.7, "20 0 8", 0.7)
  glow(pen, center, 0.55, "214 60 86", 0.7)
  glow(pen, center.moved(Point { x: 1.0, y: 1.0 }, -0.1), 0.34, "255 170 176", 0.5)
}

pub fn glow(pen: Pen, center: Point, radius: F64, rgb: Str, strength: F64) {
  light = pen.create_radial_gradient(center.x, center.y, 0, center.x, center.y, radius)
  light.add_color_stop(0, "rgb({rgb} / {strength})")
  light.add_color_stop(0.45, "rgb({rgb} / {strength * 0.7})")
  light.add_color_stop(1, "rgb({rgb} / 0)")
  pen.fill_style = light
  disc(pen, center, radius)
}

// The count bursts out where the ball came to rest.
pub fn count(pen: Pen, arrow: Arrow, fallen: Int, side: Side, progress: F64) {
  claim write.calls.size == 1
  claim before write(_, text, _, _) { text == "{fallen}" }

  center = arrow.landing(side)
  radius = 0.3 + 0.24 * eased(min(progress * 5.0, 1.0))
  pen.save()
  pen.global_alpha = min((1.0 - progress) * 4.0, 1.0)
  pen.begin_path()
  for corner in 0..24 {
    angle = F64(corner) * math.tau / 24.0 + progress * 0.4
    reach = if corner % 2 == 1 and fallen > 0 { radius * 0.76 } else { radius }
    pen.line_to(center.x + reach * angle.cos(), center.y + reach * angle.sin())
  }

  pen.close_path()
  pen.fill_style = color_of(arrow.line.direction)
  pen.fill()
  pen.stroke_style = ink
  pen.line_width = 0.04
  pen.stroke()
  pen.fill_style = ink
  write(pen, "{fallen}", center, radius * 1.15)
  pen.restore()
}

// The pinsetter's bar, as it sweeps down the curtain.
pub fn sweep_bar(pen: Pen, side: Side, y: F64) {
  pen.fill_style = "rgb(20 0 8 / 0.45)"
  pen.fill_rect(0, y, F64(side), 0.3)
  pen.fill_style = brass
  pen.fill_rect(0, y - 0.14, F64(side), 0.28)
  pen.fill_style = ink
  write(pen, "R E S E T", Point { x: F64(side) / 2.0, y }, 0.2)
}

pub fn confetti(pen: Pen, side: Side, progress: F64) {
  width = stage_width(side)
  for scrap in 0..confetti_count {
    fall = progress * (1.8 + noise(scrap + 300)) - 0.75 * noise(scrap + 600)
    spin = progress * 14.0 + F64(scrap)
    pen.save()
    pen.translate(noise(scrap) * width - margin + 0.2 * spin.sin(), fall * width - margin - 0.2)
    pen.rotate(spin * 0.7)
    pen.fill_style = "hsl({scrap * 47 % 360} 90% 66%)"
    pen.fill_rect(0, 0, width * 0.02, width * 0.012 * spin.cos())
    pen.restore()
  }
}
