// What's been decided about each square, and how that measures up to a recorded count.
import json { Json }

import ./board { Pins, Square, square_count }
import ./lane { Roll }

pub type Mark = blank | pin | gap
pub Mark is Json

pub type Marks = [Mark; square_count]

pub const no_marks: Marks = [Mark.blank; square_count]

pub fn mark_for(has_pin: Bool) -> Mark {
  claim (result == :pin) == has_pin and (result == :gap) == not has_pin

  if has_pin { :pin } else { :gap }
}

// What a square's mark becomes when it's clicked.
pub table next_mark(mark: Mark) -> Mark {
  :blank => :pin
  :pin   => :gap
  :gap   => :blank
}

pub fn with_mark(marks: Marks, square: Square, mark: Mark) -> Marks {
  var changed = marks
  changed[square] = mark
  changed
}

// A square that's left blank is guessed to have no pin.
pub fn guess_of(marks: Marks) -> Pins {
  claim every square: Square { result[square] == (marks[square] == :pin) }

  var pins = [false; square_count]
  for square in 0..square_count { pins[square] = marks[square] == :pin }
  pins
}

// The marks could be completed to give this arrangement.
pub spec fn allows(marks: Marks, pins: Pins) -> Bool {
  every square: Square {
    marks[square] == :blank or marks[square] == mark_for(pins[square])
  }
}

// Of a roll's squares, how many are blank, and how many of those still have to become pins.
pub data Tally { blanks: Int, missing: Int }

pub fn tally(roll: Roll, marks: Marks) -> Tally {
  Tally {
    blanks: roll.squares.count(square => marks[square] == :blank),
    missing: roll.count - roll.squares.count(square => marks[square] == :pin),
  }
}

// There are too many pins already, or too little room for the rest.
pub fn Tally.is_broken(self) -> Bool { @missing < 0 or @missing > @blanks }

// When the score sheet shows a count as broken, no way of filling in the blanks can mend it.
pub proof fn broken_cannot_fit(roll: Roll, marks: Marks, pins: Pins) {
  require tally(roll, marks).is_broken(), allows(marks, pins)
  claim not roll.fits(pins)
}

// Once all of a roll's squares are marked, its count is broken just when the marks don't fit it.
pub proof fn settled_fits_unless_broken(roll: Roll, marks: Marks, pins: Pins) {
  require tally(roll, marks).blanks == 0, allows(marks, pins)
  claim tally(roll, marks).is_broken() == not roll.fits(pins)
}
