// Spots the second half of a double press, which the stage ignores. Off the stage, the first half
// may have closed a dialog, so that the second lands on the stage. On an arrow, the second half
// would hide the first one's count.
import browser

import ./layout { Point }

// Two presses are a double press if they're this close together.
const max_time = 500ms
const max_pixels = 24.0

data Press { position: Point, time: MonotonicTime }

// The last press, if it's one that mustn't be doubled.
var first_half: Press? = none

pub fn note_first_half(client_x: F64, client_y: F64) {
  @first_half = Press { position: Point { x: client_x, y: client_y }, time: Clock.monotonic() }
}

pub fn forget_first_half() { @first_half = none }

pub fn is_second_half(event: PointerEvent) -> Bool {
  first = @first_half else return false
  distance = first.position.distance_to(Point { x: event.client_x, y: event.client_y })
  Clock.monotonic() - first.time < max_time and distance < max_pixels
}

// A dialog keeps its presses from bubbling, so this hears them on the way down.
pub fn hear_presses_off_stage() {
  document.on_pointerdown(
    press => if press.target?.as<HTMLCanvasElement>() is none {
      note_first_half(press.client_x, press.client_y)
    },
    capture: true,
  )
}
