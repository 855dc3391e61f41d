// Turns presses and moves on the stage into rolls and marks.
import browser

import ./board { Square }
import ./double_press
import ./layout { Arrow, Point, arrow_under, point_on_stage, square_under, squares_passed }
import ./marks { Mark, next_mark }
import ./session

// A drag across the curtain repeats its first change, on just the squares that are marked as the
// first one was. only_square is that first one, until the drag has reached another.
data Drag { from: Mark, to: Mark, pointer: Int, reached: Point, only_square: Square? }

// A ball only rolls if the pointer is let go over the arrow that it pressed.
type Gesture = idle | ignored | bowling(Arrow) | marking(Drag)

const left_and_right_buttons = 0b11

var gesture = Gesture.idle

// The fingers that are on the stage. Once there are two, nothing happens until all are lifted.
var fingers: List<Int> = []
var is_pinching = false

// What the pointer is over.
pub var aim: Arrow? = none
pub var square: Square? = none

fn point_of(event: PointerEvent) -> Point {
  point_on_stage(event.x / event.width, event.y / event.height, session.side)
}

// Of a mouse's buttons, only the left and the right one mark. A pen's eraser is a button too.
fn presses_to_mark(event: PointerEvent) -> Bool { event.button is 0 | 2 or event.pen }

// The stage hears of no release while another button is held, or while the page has been left.
fn has_let_go(event: PointerEvent) -> Bool {
  if event.touch or event.pen { return false }
  held = browser.event_of(event.handle)?.as<MouseEvent>()?.buttons else return false
  (held & left_and_right_buttons) == 0
}

fn follow(event: PointerEvent) {
  if session.game.is_over() { return cancel() }
  point = point_of(event)
  @aim = if @gesture is :marking(_) { none } else { arrow_under(point, session.side) }
  @square = square_under(point, session.side)
  session.offer(if event.touch { @aim } else { none })
}

fn add_finger(event: PointerEvent) {
  // The browser knows when a finger is alone, so a lift that went unheard can't jam the stage.
  if browser.event_of(event.handle)?.as<browser.PointerEvent>()?.is_primary == true {
    @fingers.clear()
  }

  @is_pinching = not @fingers.is_empty()
  if @is_pinching {
    take_back_tap()
    cancel()
  }

  @fingers.push(event.id)
}

// A finger marks as it lands, before it's known to be half of a pinch.
fn take_back_tap() {
  :marking(drag) = @gesture else return
  if @fingers.has(drag.pointer) and drag.only_square is some(square) {
    _ = session.mark(square, drag.from)
  }
}

fn remove_finger(event: PointerEvent) {
  @fingers.retain(finger => finger != event.id)
  if @fingers.is_empty() { @is_pinching = false }
}

pub fn press(event: PointerEvent) {
  if event.touch { add_finger(event) }
  if @is_pinching { return }
  if double_press.is_second_half(event) {
    @gesture = :ignored
    return
  }

  double_press.forget_first_half()
  offered = session.offered
  @gesture = :idle
  follow(event)
  if @square is some(square) and presses_to_mark(event) { start_marking(square, event) }
  arrow = @aim else return
  if event.button == 0 and (not event.touch or offered == arrow) { @gesture = :bowling(arrow) }
}

fn start_marking(square: Square, event: PointerEvent) {
  from = session.game.marks[square]
  to = if event.button == 0 {
    next_mark(from)
  } else if from == :gap {
    Mark.blank
  } else {
    Mark.gap
  }

  if session.mark(square, to) and session.game.can_mark(square) {
    @gesture =
      :marking(Drag { from, to, pointer: event.id, reached: point_of(event), only_square: square })
  }
}

pub fn move(event: PointerEvent) {
  if @is_pinching { return }
  follow(event)
  :marking(drag) = @gesture else return
  if event.id != drag.pointer { return }
  if has_let_go(event) {
    @gesture = :idle
    return
  }

  passed = squares_passed(drag.reached, point_of(event), session.side)
  only_square = if passed.all(square => square == drag.only_square) {
    drag.only_square
  } else {
    none
  }

  @gesture = :marking(Drag { ..drag, reached: point_of(event), only_square })
  for square in passed {
    if session.game.marks[square] == drag.from and not session.mark(square, drag.to) {
      @gesture = :idle
      return
    }
  }
}

pub fn release(event: PointerEvent) {
  if @gesture is not :ignored and not @is_pinching { follow(event) }
  remove_finger(event)
  if @gesture is :bowling(arrow) and @aim == arrow {
    // A finger's next tap only aims.
    if not event.touch { double_press.note_first_half(event.client_x, event.client_y) }
    session.offer(none)
    session.roll(arrow)
    @aim = none
  }

  @gesture = :idle
}

// A finger leaves whenever it's lifted, and its aim has to outlast that.
pub fn leave(event: PointerEvent) {
  if event.touch { return }
  @aim = none
  @square = none
}

pub fn interrupt(event: PointerEvent) {
  remove_finger(event)
  cancel()
}

fn cancel() {
  @gesture = :idle
  @aim = none
  @square = none
  session.offer(none)
}

// An aim or a drag means nothing once its game is over or has left the stage. Another tab may end
// one game and start the next before this one hears of it.
task forget_old_game {
  restart on session.puzzle, session.game.is_over(), session.times_cleared

  cancel()
}
