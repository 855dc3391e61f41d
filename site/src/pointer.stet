// Turns presses and moves on the stage into rolls and marks.
import browser

import ./board { Square }
import ./double_press
import ./layout { Arrow, Point, arrow_under, point_on_stage, square_under, squares_passed }
import ./marks { Mark, next_mark }
import ./moves
import ./pointing
import ./session

// A stroke across the curtain repeats its first change, on just the squares that are marked as the
// first one was.
data Stroke { from: Mark, to: Mark, pointer: Int, reached: Point }

// What the press that's under way is doing.
type Gesture =
  | idle
  // It's the second half of a double press, and does nothing.
  | doubled
  // It rolls a ball if it's let go over the arrow that it pressed.
  | bowling(Arrow)
  // It has marked this square, and reached no other.
  | tapping(Square, Stroke)
  | dragging(Stroke)
  // Two fingers have been on the stage together, so nothing happens until all are lifted.
  | pinching

var gesture = Gesture.idle

// The fingers that are on the stage.
var fingers: List<Int> = []

// A finger and a pen's tip count as the left button, and the rest of a pen's as the right one.
type Button = left | right | other

// A browser has one number for the button that was just pressed, and a bit for each that's held.
const left_button = 0
const right_button = 2
const left_and_right_bits = 0b11

fn button_of(event: PointerEvent) -> Button {
  if event.button == left_button { return :left }
  if event.button == right_button or event.pen { :right } else { :other }
}

table mark_after(button: Button, mark: Mark) -> Mark? {
  :left  | _    => next_mark(mark)
  :right | :gap => Mark.blank
  :right | _    => Mark.gap
  :other | _    => none
}

fn point_of(event: PointerEvent) -> Point {
  point_on_stage(event.x / event.width, event.y / event.height, session.side)
}

pub fn press(event: PointerEvent) {
  if event.touch { add_finger(event) }
  @gesture = gesture_begun_by(event)
  if @gesture is :doubled | :pinching { return }
  double_press.forget_first_half()
  follow(event)
  if @gesture is :tapping(square, stroke) { mark_first(square, stroke.to) }
}

fn gesture_begun_by(event: PointerEvent) -> Gesture {
  if @gesture is :pinching { return :pinching }
  if double_press.is_second_half(event) { return :doubled }
  (point, button) = (point_of(event), button_of(event))
  if square_under(point, session.side) is some(square) {
    from = session.game.marks[square]
    to = mark_after(button, from) else return :idle
    return :tapping(square, Stroke { from, to, pointer: event.id, reached: point })
  }

  arrow = arrow_under(point, session.side) else return :idle
  only_aims = event.touch and pointing.offered != arrow
  if button == :left and not only_aims { :bowling(arrow) } else { :idle }
}

// No drag starts from a mark that was refused, or from a hint's.
fn mark_first(square: Square, mark: Mark) {
  if not (moves.mark(square, mark) and session.game.can_mark(square)) { @gesture = :idle }
}

pub fn move(event: PointerEvent) {
  if @gesture is :pinching { return }
  follow(event)
  if @gesture is :tapping(_, stroke) | :dragging(stroke) and stroke.pointer == event.id {
    if has_let_go(event) { @gesture = :idle } else { extend(stroke, point_of(event)) }
  }
}

// The stage hears of no release while another button is held, or while the page has been left.
fn has_let_go(event: PointerEvent) -> Bool {
  if event.touch or event.pen { return false }
  held = browser.event_of(event.handle)?.as<MouseEvent>()?.buttons else return false
  (held & left_and_right_bits) == 0
}

fn extend(stroke: Stroke, point: Point) {
  passed = squares_passed(stroke.reached, point, session.side)
  longer = Stroke { ..stroke, reached: point }
  @gesture = if @gesture is :tapping(first, _) and passed.all(square => square == first) {
    :tapping(first, longer)
  } else {
    :dragging(longer)
  }

  for square in passed {
    if session.game.marks[square] == stroke.from and not moves.mark(square, stroke.to) {
      @gesture = :idle
      return
    }
  }
}

pub fn release(event: PointerEvent) {
  if @gesture is not :doubled | :pinching { follow(event) }
  if @gesture is :bowling(arrow) and pointing.aim == arrow { bowl(arrow, event) }
  lift(event)
}

fn bowl(arrow: Arrow, event: PointerEvent) {
  // A finger's next tap only aims, so it needs no guarding.
  if not event.touch { double_press.note_first_half(event.client_x, event.client_y) }
  pointing.clear()
  moves.roll(arrow)
}

// The browser has taken the press away, as it does for an incoming call.
pub fn interrupt(event: PointerEvent) {
  lift(event)
  pointing.clear()
}

// A finger leaves whenever it's lifted, and its aim has to outlast that.
pub fn leave(event: PointerEvent) {
  if not event.touch { pointing.hide() }
}

// Drops the aim, and ends any drag. A pinch still has to wait for its fingers.
pub fn cancel() {
  if @gesture is not :pinching { @gesture = :idle }
  pointing.clear()
}

// A stroke that runs over an arrow doesn't aim.
fn follow(event: PointerEvent) {
  if session.game.is_over() { return cancel() }
  point = point_of(event)
  is_marking = @gesture is :tapping(_, _) | :dragging(_)
  arrow = if is_marking { none } else { arrow_under(point, session.side) }
  pointing.point_at(arrow, square_under(point, session.side), is_finger: event.touch)
}

fn add_finger(event: PointerEvent) {
  // The browser knows when a finger is alone, so a lift that went unheard can't jam the stage.
  if browser.event_of(event.handle)?.as<browser.PointerEvent>()?.is_primary == true {
    @fingers.clear()
    @gesture = :idle
  }

  if not @fingers.is_empty() { start_pinch() }
  @fingers.push(event.id)
}

// A finger marks as it lands, before it's known to be half of a pinch, so its tap is taken back.
fn start_pinch() {
  if @gesture is :tapping(square, stroke) and @fingers.has(stroke.pointer) {
    _ = moves.mark(square, stroke.from)
  }

  @gesture = :pinching
  pointing.clear()
}

// Any pointer that's lifted ends the gesture, but only the last finger ends a pinch.
fn lift(event: PointerEvent) {
  @fingers.retain(finger => finger != event.id)
  if @gesture is not :pinching or @fingers.is_empty() { @gesture = :idle }
}
