// Paints the whole stage, from the floor up.
import browser

import ../lane { Lane }
import ../layout { Arrow, arrows, margin, stage_width }
import ./brush { Pen }
import ./props
import ./scenery
import ./tracks

pub data Scene { lane: Lane, aim: Arrow? }

pub fn paint(pen: Pen, scene: Scene, pixels: Int) {
  side = scene.lane.side
  scale = F64(pixels) / stage_width(side)
  pen.set_transform(scale, 0, 0, scale, margin * scale, margin * scale)
  pen.line_cap = :round
  pen.line_join = :round
  scenery.apron(pen, side)
  for arrow in arrows(side) {
    scenery.arrow(pen, arrow, not scene.lane.unswept(arrow.line).is_empty())
  }

  scenery.curtain(pen, side)
  chalk(pen, scene)
  scenery.frame(pen, side)
  if scene.aim is some(arrow) {
    tracks.aim(pen, arrow, scene.lane.unswept(arrow.line), side)
    props.ball(pen, arrow.position, arrow.heading, 0.0)
  }
}

fn chalk(pen: Pen, scene: Scene) {
  current = scene.lane.rolls.filter(roll => roll.rack == scene.lane.rack)
  for roll in current { tracks.track(pen, roll.line, roll.squares, 0.34) }
  for roll in current { tracks.badge(pen, roll) }
}
