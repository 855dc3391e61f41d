// Paints the whole stage, from the floor up.
import browser

import ../board { Line, Side, Square }
import ../cues { Cue }
import ../lane { RackNumber, Roll, was_swept }
import ../layout { Arrow, arrows, margin, stage_width }
import ../marks { Marks }
import ../placing { placed }
import ../progress { Ending }
import ./brush { Pen }
import ./chalk
import ./deck
import ./effects { ball_position, eased }
import ./props
import ./scenery
import ./tracks

// Until there's an ending, a scene holds only what the player knows, and so can't show a pin.
pub data Scene {
  side: Side,
  rack: RackNumber,
  rolls: List<Roll>,
  featured: List<Roll>,
  marks: Marks,
  hinted: List<Square>,
  aim: Arrow?,
  cursor: Square?,
  cue: Cue?,
  progress: F64,
  ending: Ending?,
  is_the_house: Bool,
}

fn Scene.unswept(self, line: Line) -> List<Square> {
  line.squares(@side).filter(square => not was_swept(@rolls, @rack, square))
}

// How far the curtain has risen, from 0 to 1.
fn Scene.rise(self) -> F64 {
  if @cue is :raising { eased(@progress) } else if @ending is none { 0.0 } else { 1.0 }
}

pub fn paint(pen: Pen, scene: Scene, pixels: Int) {
  side = scene.side
  scale = F64(pixels) / stage_width(side)
  pen.set_transform(scale, 0, 0, scale, margin * scale, margin * scale)
  pen.line_cap = :round
  pen.line_join = :round
  scenery.apron(pen, side)
  if scene.ending is some(ending) {
    deck.house_lights(pen, ending, scene.is_the_house, scene.rise())
    deck.picture(pen, ending.picture, scene.marks)
  } else {
    for arrow in arrows(side) {
      scenery.arrow(pen, arrow, not scene.unswept(arrow.line).is_empty())
    }
  }

  // The ball is painted before the curtain, and so passes under it.
  if scene.cue is :rolling(arrow, ball) {
    position = ball_position(arrow, side, scene.progress)
    props.ball(pen, position, arrow.heading, scene.progress * 16.0, is_golden: ball == :free)
  }

  if scene.rise() < 1.0 { paint_curtain(pen, scene) }
  scenery.frame(pen, side)
  paint_foreground(pen, scene)
}

fn paint_curtain(pen: Pen, scene: Scene) {
  size = F64(scene.side)
  pen.save()
  clip_below(pen, 0.0, size)
  pen.translate(0, -scene.rise() * (size + scenery.hem_depth))
  scenery.curtain(pen, scene.side)
  paint_tracks(pen, scene)
  if scene.cue is :rolling(arrow, _) {
    effects.bulge(pen, ball_position(arrow, scene.side, scene.progress))
  }

  for square in board.squares(scene.side) {
    chalk.mark(pen, square, scene.marks[square], scene.hinted.has(square))
  }

  if scene.cursor is some(square) { chalk.outline(pen, square, "rgb(255 255 255 / 0.8)") }
  if scene.cue is :resetting {
    effects.sweep_bar(pen, scene.side, scene.progress * size)
  } else {
    for roll in placed(if scene.featured.is_empty() { scene.current() } else { scene.featured }) {
      tracks.badge(pen, roll)
    }
  }

  pen.restore()
}

fn Scene.current(self) -> List<Roll> { @rolls.filter(roll => roll.rack == @rack) }

fn paint_tracks(pen: Pen, scene: Scene) {
  size = F64(scene.side)
  strength = if scene.featured.is_empty() { 1.0 } else { 0.1 }
  pen.save()
  if scene.cue is :resetting { clip_below(pen, scene.progress * size, size) }
  for roll in placed(scene.current()) { tracks.track(pen, roll, strength) }
  for roll in placed(scene.featured) { tracks.track(pen, roll, 1.0) }
  pen.restore()
}

fn clip_below(pen: Pen, top: F64, size: F64) {
  pen.begin_path()
  pen.rect(0, top, size, size - top)
  pen.clip()
}

fn paint_foreground(pen: Pen, scene: Scene) {
  if scene.aim is some(arrow) and scene.ending is none {
    tracks.aim(pen, arrow, scene.unswept(arrow.line), scene.side)
    props.ball(pen, arrow.position, arrow.heading, 0.0)
  }

  if scene.cue is :counting(arrow, count) {
    effects.count(pen, arrow, count, scene.side, scene.progress)
  }

  if scene.cue is :cheering { effects.confetti(pen, scene.side, scene.progress) }
}
