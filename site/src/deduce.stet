// Works out what the recorded counts force. Nothing here is ever shown the true arrangement.
import ./board { Pins, Side, Square, square_count }
import ./lane { Roll, fits_all, pins_among }
import ./marks { Marks, allows, guess_of, no_marks, tally, with_mark }

// Trimming a hint's explanation takes a search for each roll, so those give up after this many
// steps.
const short_search_steps = 2_000

// A dead end that took fewer steps than this is cheaper to find again than to keep.
const steps_worth_remembering = 16

// Every arrangement that fits the counts agrees with these marks.
pub spec fn are_forced(marks: Marks, rolls: [Roll]) -> Bool {
  every pins: Pins {
    if fits_all(rolls, pins) { allows(marks, pins) }
  }
}

// The counts fit this square both with a pin and without.
pub spec fn is_undecided(rolls: [Roll], square: Square) -> Bool {
  can_be(rolls, square, true) and can_be(rolls, square, false)
}

spec fn can_be(rolls: [Roll], square: Square, has_pin: Bool) -> Bool {
  any pins: Pins { fits_all(rolls, pins) and pins[square] == has_pin }
}

// Marks each square that's the same in every arrangement that fits the counts.
pub fn forced_marks(rolls: [Roll], side: Side) -> Marks {
  claim are_forced(result, rolls)
  claim every square in board.squares(side) {
    result[square] != :blank or is_undecided(rolls, square)
  }

  var known = no_marks, search = Search(rolls)
  squares = board.squares(side)
  for done, square in squares {
    invariant are_forced(known, rolls)
    invariant every other in squares[..done] {
      known[other] != :blank or is_undecided(rolls, other)
    }

    if search.exhausts(with_mark(known, square, :gap)) {
      known[square] = :pin
    } else if search.exhausts(with_mark(known, square, :pin)) {
      known[square] = :gap
    }
  }

  known
}

pub spec fn cannot_fit(rolls: [Roll], marks: Marks) -> Bool {
  every pins: Pins { not (allows(marks, pins) and fits_all(rolls, pins)) }
}

// Whether a short search shows that no way of completing the marks fits all the counts.
pub fn quickly_rules_out(rolls: [Roll], marks: Marks) -> Bool {
  claim if result { cannot_fit(rolls, marks) }

  var search = Search(rolls, max_steps: short_search_steps)
  search.exhausts(marks)
}

// Which squares are still blank, and how many pins each roll has so far. It doesn't matter which
// marks led there, so a search that remembers these is spared most of its work.
data Remainder { is_blank: [Bool; square_count], pins_marked: List<Int> }

fn pins_marked(squares: [Square], marks: Marks) -> Int {
  squares.count(square => marks[square] == :pin)
}

fn remainder(rolls: [Roll], marks: Marks) -> Remainder {
  claim every square: Square { result.is_blank[square] == (marks[square] == :blank) }
  claim result.pins_marked == rolls.map(roll => pins_marked(roll.squares, marks))

  var is_blank = [false; square_count]
  for square in 0..square_count { is_blank[square] = marks[square] == :blank }
  Remainder { is_blank, pins_marked: rolls.map(roll => pins_marked(roll.squares, marks)) }
}

type Search {
  rolls: [Roll],
  // This is none for a search that never gives up.
  max_steps: Int?,
  steps: Int = 0,
  // How often each roll has ended a line of search.
  dead_ends: List<Int>,
  hopeless: Set<Remainder> = Set(),
}
  claim every marks: Marks {
    if @hopeless.has(remainder(@rolls, marks)) { cannot_fit(@rolls, marks) }
  }

fn Search.new(rolls: [Roll], max_steps: Int? = none) -> Search {
  Search { rolls, max_steps, dead_ends: List.filled(rolls.size, 0) }
}

// Tries both marks on one blank square after another, and returns true if every way breaks a count.
fn Search.exhausts(edit self, marks: Marks) -> Bool {
  claim @rolls == old @rolls and @max_steps == old @max_steps
  claim if result { cannot_fit(@rolls, marks) }
  claim if not result and @max_steps is none { not cannot_fit(@rolls, marks) }

  if @steps == @max_steps { return false }
  @steps += 1
  if @rolls.find_where(roll => tally(roll, marks).is_broken()) is some(broken) {
    @dead_ends[broken] += 1
    return true
  }

  square = @next_square(marks) else {
    proof settled_marks_fit(@rolls, marks)
    return false
  }

  (left, first_step) = (remainder(@rolls, marks), @steps)
  if @hopeless.has(left) { return true }
  if not @exhausts(with_mark(marks, square, :pin)) { return false }
  if not @exhausts(with_mark(marks, square, :gap)) { return false }

  // These marks can't be completed, so nor can any others that leave the same remainder.
  prove cannot_fit(@rolls, marks)
  prove every other: Marks {
    every pins: Pins {
      if remainder(@rolls, other) == left and allows(other, pins) { not fits_all(@rolls, pins) }
    }
  } by {
    same_remainder(@rolls, marks, other, pins)
  }

  if @steps - first_step >= steps_worth_remembering { @hopeless.add(left) }
  true
}

// Whatever fills in the blanks of one set of marks would do for the other too.
proof fn same_remainder(rolls: [Roll], hopeless: Marks, other: Marks, pins: Pins) {
  require cannot_fit(rolls, hopeless), remainder(rolls, other) == remainder(rolls, hopeless)
  require allows(other, pins)
  claim not fits_all(rolls, pins)

  moved = filled_in(hopeless, pins)
  prove every index in 0..rolls.size { rolls[index].fits(moved) == rolls[index].fits(pins) } by {
    same_blanks(rolls[index].squares, hopeless, other, moved, pins)
  }
}

// Two arrangements that fill the same blanks alike add the same number of pins to their marks.
proof fn same_blanks(squares: [Square], a: Marks, b: Marks, a_pins: Pins, b_pins: Pins) {
  require allows(a, a_pins), allows(b, b_pins)
  require every square: Square {
    (a[square] == :blank) == (b[square] == :blank)
      and (a[square] != :blank or a_pins[square] == b_pins[square])
  }

  claim pins_among(squares, a_pins) - pins_marked(squares, a)
    == pins_among(squares, b_pins) - pins_marked(squares, b)

  if squares.size > 0 {
    same_blanks(squares[..squares.size - 1], a, b, a_pins, b_pins)
  }
}

// The arrangement that follows the marks, and has these pins where they're blank.
spec fn filled_in(marks: Marks, pins: Pins) -> Pins {
  claim every square: Square {
    result[square] == if marks[square] == :blank { pins[square] } else { marks[square] == :pin }
  }

  var filled = pins
  for square in 0..square_count {
    if marks[square] != :blank { filled[square] = marks[square] == :pin }
  }

  filled
}

// Once the marked pins meet every count, they're an arrangement that fits.
proof fn settled_marks_fit(rolls: [Roll], marks: Marks) {
  require every roll in rolls {
    roll.squares.count(square => marks[square] == :pin) == roll.count
  }

  claim not cannot_fit(rolls, marks)

  pins = guess_of(marks)
  prove every roll in rolls { roll.fits(pins) }
}

// Picks a blank square of the roll that leaves the least choice. Rolls that have often been broken
// go first, which keeps the search in the part of the board where the trouble is.
fn Search.next_square(self, marks: Marks) -> Square? {
  claim if result is some(square) { marks[square] == :blank }
  claim if result is none {
    every roll in @rolls { tally(roll, marks).blanks == 0 }
  }

  var best: Int? = none, least_choice = 0.0
  for index, roll in @rolls {
    left = tally(roll, marks)
    if left.blanks == 0 { continue }
    choice = F64(left.missing * (left.blanks - left.missing)) / F64(1 + @dead_ends[index])
    if best is none or choice < least_choice {
      best = index
      least_choice = choice
    }
  }

  @rolls[try best].squares.first_where(square => marks[square] == :blank)
}
