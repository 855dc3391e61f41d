// Playing by keys: a cursor on the curtain, and shortcuts that act on its square.
import widgets/shortcuts { Command }

import ./board { Direction, Line, Square, column_of, row_of, square_at, square_name }
import ./layout { arrow_for }
import ./marks { Mark, next_mark }
import ./moves
import ./session

pub type Shortcut = step(down: Int, right: Int) | mark | roll(Direction) | reset | hint | guess

pub const commands: List<Command<Shortcut>> = [
  Command { id: :step(-1, 0), label: "Move up", keys: "up" },
  Command { id: :step(1, 0), label: "Move down", keys: "down" },
  Command { id: :step(0, -1), label: "Move left", keys: "left" },
  Command { id: :step(0, 1), label: "Move right", keys: "right" },
  Command { id: :mark, label: "Change the mark", keys: "space" },
  Command { id: :roll(:row), label: "Roll along the row", keys: "1" },
  Command { id: :roll(:column), label: "Roll along the column", keys: "2" },
  Command { id: :roll(:falling), label: "Roll diagonally ↘", keys: "3" },
  Command { id: :roll(:rising), label: "Roll diagonally ↗", keys: "4" },
  Command { id: :reset, label: "Reset the pins", keys: "r" },
  Command { id: :hint, label: "Take a hint", keys: "h" },
  Command { id: :guess, label: "Guess", keys: "g" },
]

var listener = shortcuts.Listener()

pub var cursor: Square? = none

table mark_name(mark: Mark) -> Str {
  :blank => "blank"
  :pin   => "a pin"
  :gap   => "empty"
}

// This is read out by a screen reader.
pub live description = if @cursor is some(square) {
  "{square_name(square)}, {mark_name(session.game.marks[square])}"
} else {
  ""
}

pub fn hide_cursor() { @cursor = none }

pub fn press(event: KeyEvent) {
  if session.game.is_over() { return }
  shortcut = @listener.press(event, commands) else return

  // Holding a key down mustn't spend one hint after another.
  if event.repeat and shortcut is not :step(_, _) { return }
  match shortcut {
    :step(down, right) => if shown_cursor() is some(square) { @cursor = moved(square, down, right) }
    :mark => if shown_cursor() is some(square) {
      _ = moves.mark(square, next_mark(session.game.marks[square]))
    }
    :roll(direction) => if shown_cursor() is some(square) {
      moves.roll(arrow_for(Line.through(square, direction), session.side))
    }
    :reset => moves.reset()
    :hint => moves.take_hint()
    :guess => if session.can_guess { moves.guess() }
  }
}

// If the cursor is hidden, a key only brings it out, so that nothing is done to an unseen square.
fn shown_cursor() -> Square? {
  shown = @cursor
  if shown is none { @cursor = square_at(session.side / 2, session.side / 2) }
  shown
}

fn moved(square: Square, down: Int, right: Int) -> Square {
  last = session.side - 1
  square_at((row_of(square) + down).clamp(0, last), (column_of(square) + right).clamp(0, last))
}
