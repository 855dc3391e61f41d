// All that the house knows of a puzzle, and what that forces.
import ../board { Pins, Side, Square, column_of, is_on_board, row_of, square_at }
import ../deduce { forced_marks, is_undecided }
import ../game { Count }
import ../lane { RackNumber, Roll, fits_all, pins_among }
import ../marks { Marks, allows, no_marks }

pub data Knowledge {
  side: Side,
  is_mirrored: Bool,
  resets_left: Count,
  rack: RackNumber,
  rolls: List<Roll>,
}

spec fn mirrors(pins: Pins, side: Side) -> Bool {
  every square: Square {
    if is_on_board(square, side) {
      pins[square] == pins[square_at(row_of(square), side - 1 - column_of(square))]
    }
  }
}

// For all that the house knows, this could be the arrangement.
pub spec fn Knowledge.admits(self, pins: Pins) -> Bool {
  fits_all(@rolls, pins) and (not @is_mirrored or mirrors(pins, @side))
}

pub spec fn Knowledge.leaves_open(self, square: Square) -> Bool {
  (any pins: Pins { @admits(pins) and pins[square] })
    and any pins: Pins { @admits(pins) and not pins[square] }
}

// The square that stands for this one. That's its mirror image if it's on the right of a mirrored
// board, and otherwise the square itself.
pub fn Knowledge.stand_in(self, square: Square) -> Square {
  claim is_on_board(result, @side) == is_on_board(square, @side)

  if not @is_mirrored or not is_on_board(square, @side) { return square }
  square_at(row_of(square), min(column_of(square), @side - 1 - column_of(square)))
}

// The counts as clues to the stand-ins. A roll that crossed both of a pair lists theirs twice.
pub fn Knowledge.clues(self) -> List<Roll> {
  @rolls.map(roll => Roll { ..roll, squares: roll.squares.map(square => @stand_in(square)) })
}

// The arrangement in which each square is like its stand-in.
pub fn Knowledge.unfolded(self, on_stand_ins: Pins) -> Pins {
  claim every square: Square { result[square] == on_stand_ins[@stand_in(square)] }

  var pins = on_stand_ins
  for square in 0..board.square_count { pins[square] = on_stand_ins[@stand_in(square)] }
  pins
}

// Marks each square that's the same in every arrangement that's still possible.
pub fn Knowledge.forced(self) -> Marks {
  claim every pins: Pins {
    if @admits(pins) { allows(result, pins) }
  }

  claim every square in board.squares(@side) { result[square] != :blank or @leaves_open(square) }

  on_stand_ins = forced_marks(@clues(), @side)
  var marks = no_marks
  for square in 0..board.square_count { marks[square] = on_stand_ins[@stand_in(square)] }
  prove every pins: Pins {
    if @admits(pins) { allows(marks, pins) }
  } by {
    fits_the_clues(self, pins)
  }

  prove every square in board.squares(@side) {
    marks[square] != :blank or @leaves_open(square)
  } by {
    open_like_its_stand_in(self, square)
  }

  marks
}

proof fn counts_agree(known: Knowledge, on_stand_ins: Pins, pins: Pins) {
  require every square: Square { pins[square] == on_stand_ins[known.stand_in(square)] }
  claim fits_all(known.clues(), on_stand_ins) == fits_all(known.rolls, pins)

  prove every index in 0..known.rolls.size {
    known.clues()[index].fits(on_stand_ins) == known.rolls[index].fits(pins)
  }
}

proof fn fits_the_clues(known: Knowledge, pins: Pins) {
  claim if known.admits(pins) {
    fits_all(known.clues(), pins)
      and every square: Square { pins[square] == pins[known.stand_in(square)] }
  }

  if known.admits(pins) { counts_agree(known, pins, pins) }
}

proof fn unfolds_to_a_possibility(known: Knowledge, on_stand_ins: Pins) {
  claim if fits_all(known.clues(), on_stand_ins) { known.admits(known.unfolded(on_stand_ins)) }

  counts_agree(known, on_stand_ins, known.unfolded(on_stand_ins))
}

proof fn open_like_its_stand_in(known: Knowledge, square: Square) {
  claim if is_undecided(known.clues(), known.stand_in(square)) { known.leaves_open(square) }

  prove every pins: Pins {
    if fits_all(known.clues(), pins) {
      known.admits(known.unfolded(pins))
        and known.unfolded(pins)[square] == pins[known.stand_in(square)]
    }
  } by {
    unfolds_to_a_possibility(known, pins)
  }
}
