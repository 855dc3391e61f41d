// Paints the whole stage, from the floor up.
import browser

import ../board { Square }
import ../lane { Lane }
import ../layout { Arrow, arrows, margin, stage_width }
import ../marks { Marks }
import ../pictures { Picture }
import ./brush { Pen }
import ./chalk
import ./deck
import ./props
import ./scenery
import ./tracks

pub data Scene {
  lane: Lane,
  marks: Marks,
  hinted: List<Square>,
  featured: List<Int>,
  aim: Arrow?,
  cursor: Square?,
  // The picture is only given once the curtain may rise.
  revealed: Picture?,
}

pub fn paint(pen: Pen, scene: Scene, pixels: Int) {
  side = scene.lane.side
  scale = F64(pixels) / stage_width(side)
  pen.set_transform(scale, 0, 0, scale, margin * scale, margin * scale)
  pen.line_cap = :round
  pen.line_join = :round
  scenery.apron(pen, side)
  for arrow in arrows(side) {
    scenery.arrow(
      pen,
      arrow,
      scene.revealed is none and not scene.lane.unswept(arrow.line).is_empty(),
    )
  }

  if scene.revealed is some(picture) {
    deck.picture(pen, picture, scene.marks)
  } else {
    scenery.curtain(pen, side)
    writing(pen, scene)
  }

  scenery.frame(pen, side)
  if scene.aim is some(arrow) {
    tracks.aim(pen, arrow, scene.lane.unswept(arrow.line), side)
    props.ball(pen, arrow.position, arrow.heading, 0.0)
  }
}

fn writing(pen: Pen, scene: Scene) {
  current = scene.lane.rolls.filter(roll => roll.rack == scene.lane.rack)
  featured = scene.featured.filter_map(index => copy scene.lane.rolls.get(index))
  for roll in current {
    tracks.track(pen, roll.line, roll.squares, if featured.is_empty() { 1.0 } else { 0.1 })
  }

  for roll in featured { tracks.track(pen, roll.line, roll.squares, 1.0) }
  for square in board.squares(scene.lane.side) {
    chalk.mark(pen, square, scene.marks[square], scene.hinted.has(square))
  }

  if scene.cursor is some(square) { chalk.outline(pen, square, "rgb(255 255 255 / 0.8)") }
  for roll in if featured.is_empty() { current } else { featured } { tracks.badge(pen, roll) }
}
