// What the pointer is over on the stage: an arrow that it aims along, or a square.
import ./board { Square }
import ./layout { Arrow }

// A finger can't hover, so its first tap only aims, and offers to roll at the next. An aim can be
// drawn after its offer has been withdrawn, and be offered after a mouse has hidden it.
data Aim { arrow: Arrow, is_offered: Bool, is_drawn: Bool = true }

var last_aim: Aim? = none

pub var square: Square? = none

// The arrow whose ball is drawn waiting.
pub live aim: Arrow? = if @last_aim is some(last) and last.is_drawn { last.arrow } else { none }

// The arrow that a finger's next tap would roll.
pub live offered: Arrow? = if @last_aim is some(last) and last.is_offered {
  last.arrow
} else {
  none
}

pub fn point_at(arrow: Arrow?, square: Square?, is_finger: Bool) {
  @last_aim = arrow.map(it => Aim { arrow: it, is_offered: is_finger })
  @square = square
}

// The notice is about to say something else, so it no longer promises that a tap will roll.
pub fn withdraw_offer() {
  if edit @last_aim is some(last) { last.is_offered = false }
}

// A mouse or a pen has left the stage. Any promise that the notice has made still holds.
pub fn hide() {
  if edit @last_aim is some(last) { last.is_drawn = false }
  @square = none
}

pub fn clear() {
  @last_aim = none
  @square = none
}
