// The wooden apron, its arrows and the curtain.
import browser
import math { pi }

import ../board { Side, column_name }
import ../layout { Arrow, Point, margin, stage_width }
import ./brush { Pen, brass, color_of, ink, noise, segment, write }

const plank_count = 27
const folds_per_square = 2

// The hem hangs below the board, and is only seen as the curtain rises.
pub const hem_depth = 0.5

pub fn apron(pen: Pen, side: Side) {
  width = stage_width(side)
  plank_width = width / F64(plank_count)
  for plank in 0..plank_count {
    left = F64(plank) * plank_width - margin
    pen.fill_style = "hsl({30.0 + 4.0 * noise(plank)} 56% {57.0 + 9.0 * noise(plank + 50)}%)"
    pen.fill_rect(left, -margin, plank_width + 0.02, width)
    pen.fill_style = "rgb(84 42 12 / 0.22)"
    pen.fill_rect(left, -margin, 0.012, width)
    pen.fill_rect(left, noise(plank + 100) * width - margin, plank_width, 0.012)
  }

  middle = F64(side) / 2.0
  shade = pen.create_radial_gradient(middle, middle, width * 0.36, middle, middle, width * 0.76)
  shade.add_color_stop(0, "rgb(50 14 10 / 0)")
  shade.add_color_stop(1, "rgb(50 14 10 / 0.55)")
  pen.fill_style = shade
  pen.fill_rect(-margin, -margin, width, width)
}

// An arrow whose line has nothing left to count is only a faint inlay.
pub fn arrow(pen: Pen, arrow: Arrow, is_useful: Bool) {
  label = label_of(arrow)
  outline = Path2D(
    if label is none {
      "M .24 0 L -.15 .15 L -.06 0 L -.15 -.15 Z"
    } else {
      "M .28 0 L .09 .18 H -.18 V -.18 H .09 Z"
    }
  )

  pen.save()
  pen.global_alpha = if is_useful { 1.0 } else { 0.2 }
  pen.save()
  pen.translate(arrow.position.x, arrow.position.y)
  pen.rotate(arrow.heading.angle())
  pen.stroke_style = ink
  pen.line_width = 0.06
  pen.stroke(outline)
  pen.fill_style = color_of(arrow.line.direction)
  pen.fill(outline)
  pen.restore()
  pen.fill_style = ink
  if label is some(text) { write(pen, text, arrow.position, 0.27) }
  pen.restore()
}

fn label_of(arrow: Arrow) -> Text? {
  match arrow.line.direction {
    :row => "{arrow.line.offset + 1}"
    :column => column_name(arrow.line.offset)
    :falling | :rising => none
  }
}

pub fn curtain(pen: Pen, side: Side) {
  size = F64(side)
  fold_count = side * folds_per_square
  velvet = pen.create_linear_gradient(0, 0, size, 0)
  for fold in 0..fold_count {
    crest = F64(fold) + 0.3 + 0.35 * noise(fold)
    velvet.add_color_stop(F64(fold) / F64(fold_count), "#6c0d20")
    velvet.add_color_stop(crest / F64(fold_count), "hsl(350 74% {32.0 + 5.0 * noise(fold + 9)}%)")
  }

  velvet.add_color_stop(1, "#6c0d20")
  pen.fill_style = velvet
  pen.fill_rect(0, 0, size, size)

  shade = pen.create_linear_gradient(0, 0, 0, size)
  shade.add_color_stop(0, "rgb(20 0 8 / 0.5)")
  shade.add_color_stop(0.25, "rgb(20 0 8 / 0.05)")
  shade.add_color_stop(1, "rgb(20 0 8 / 0.2)")
  pen.fill_style = shade
  pen.fill_rect(0, 0, size, size)
  stitches(pen, side)
  hem(pen, side)
}

fn hem(pen: Pen, side: Side) {
  pen.fill_style = "#5d0b1c"
  pen.stroke_style = brass
  pen.line_width = 0.07
  pen.line_cap = :butt
  for scallop in 0..side {
    pen.begin_path()
    pen.ellipse(F64(scallop) + 0.5, side, 0.5, hem_depth - 0.15, 0, 0, pi)
    pen.fill()
    pen.stroke()
  }

  pen.line_cap = :round
}

// The grid is sewn into the curtain in gold thread.
fn stitches(pen: Pen, side: Side) {
  pen.save()
  pen.stroke_style = "rgb(240 196 104 / 0.6)"
  pen.set_line_dash([0.06, 0.065])
  for seam in 1..side {
    (across, size) = (F64(seam), F64(side))
    segment(pen, Point { x: across, y: 0.0 }, Point { x: across, y: size }, 0.018)
    segment(pen, Point { x: 0.0, y: across }, Point { x: size, y: across }, 0.018)
  }

  pen.restore()
}

pub fn frame(pen: Pen, side: Side) {
  size = F64(side)
  pen.stroke_style = "#4a2410"
  pen.line_width = 0.13
  pen.stroke_rect(-0.04, -0.04, size + 0.08, size + 0.08)
  pen.stroke_style = brass
  pen.line_width = 0.07
  pen.stroke_rect(-0.04, -0.04, size + 0.08, size + 0.08)
}
