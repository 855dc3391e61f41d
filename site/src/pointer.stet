// Turns presses and moves on the stage into rolls.
import ./layout { Arrow, Point, arrow_under, point_on_stage }
import ./session

// A ball only rolls if the pointer is let go over the arrow that it pressed.
type Gesture = idle | bowling(Arrow)

var gesture = Gesture.idle

pub var aim: Arrow? = none

fn point_of(event: PointerEvent) -> Point {
  point_on_stage(event.x / event.width, event.y / event.height, session.side)
}

pub fn press(event: PointerEvent) {
  was_aimed = @aim
  @gesture = :idle
  @aim = arrow_under(point_of(event), session.side)
  arrow = @aim else return

  // A finger can't hover, so its first tap only aims.
  if event.touch and was_aimed != arrow {
    session.say("Tap again to roll along {arrow.line.name(session.side)}.")
  } else if event.button == 0 {
    @gesture = :bowling(arrow)
  }
}

pub fn move(event: PointerEvent) { @aim = arrow_under(point_of(event), session.side) }

pub fn release(event: PointerEvent) {
  if @gesture is :bowling(arrow) and arrow_under(point_of(event), session.side) == arrow {
    session.roll(arrow)
    @aim = none
  }

  @gesture = :idle
}

// A finger leaves whenever it's lifted, and its aim has to outlast that.
pub fn leave(event: PointerEvent) {
  if not event.touch { @aim = none }
}

pub fn cancel() {
  @gesture = :idle
  @aim = none
}
