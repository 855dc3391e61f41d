// Works out what the recorded counts force. Nothing here is ever shown the true arrangement.
import ./board { Pins, Side, Square }
import ./lane { Roll, fits_all }
import ./marks { Marks, allows, guess_of, no_marks, tally, with_mark }

// A search gives up after this many steps, so that no set of counts can hang the page.
const max_steps = 20_000

// Every arrangement that fits the counts agrees with these marks.
pub spec fn are_forced(marks: Marks, rolls: [Roll]) -> Bool {
  every pins: Pins {
    if fits_all(rolls, pins) { allows(marks, pins) }
  }
}

// The counts fit this square both with a pin and without.
pub spec fn is_undecided(rolls: [Roll], square: Square) -> Bool {
  can_be(rolls, square, true) and can_be(rolls, square, false)
}

spec fn can_be(rolls: [Roll], square: Square, has_pin: Bool) -> Bool {
  any pins: Pins { fits_all(rolls, pins) and pins[square] == has_pin }
}

// Marks each square that's the same in every arrangement that fits the counts.
pub fn forced_marks(rolls: [Roll], side: Side) -> Marks {
  claim are_forced(result, rolls)
  claim every square in board.squares(side) {
    result[square] != :blank or is_undecided(rolls, square)
  }

  var known = no_marks
  squares = board.squares(side)
  for done, square in squares {
    invariant are_forced(known, rolls)
    invariant every other in squares[..done] {
      known[other] != :blank or is_undecided(rolls, other)
    }

    if rules_out(rolls, with_mark(known, square, :gap)) {
      known[square] = :pin
    } else if rules_out(rolls, with_mark(known, square, :pin)) {
      known[square] = :gap
    }
  }

  known
}

pub spec fn cannot_fit(rolls: [Roll], marks: Marks) -> Bool {
  every pins: Pins { not (allows(marks, pins) and fits_all(rolls, pins)) }
}

// Whether a search shows that no way of completing the marks fits all the counts.
pub fn rules_out(rolls: [Roll], marks: Marks) -> Bool {
  claim if result { cannot_fit(rolls, marks) }

  search(rolls, marks) == :ruled_out
}

type Finding = ruled_out | possible | gave_up

fn search(rolls: [Roll], marks: Marks) -> Finding {
  claim if result != :gave_up { (result == :ruled_out) == cannot_fit(rolls, marks) }

  var state = Search { steps_left: max_steps, dead_ends: List.filled(rolls.size, 0) }
  if state.exhausts(rolls, marks) { return :ruled_out }
  if state.steps_left == 0 { :gave_up } else { :possible }
}

// dead_ends says how often each roll has ended a line of search.
type Search { steps_left: Int, dead_ends: List<Int> }

// Tries both marks on one blank square after another, and returns true if every way breaks a count.
fn Search.exhausts(edit self, rolls: [Roll], marks: Marks) -> Bool {
  claim if result { cannot_fit(rolls, marks) }
  claim if not result and @steps_left != 0 { not cannot_fit(rolls, marks) }

  if @steps_left == 0 { return false }
  @steps_left -= 1
  if rolls.find_where(roll => tally(roll, marks).is_broken()) is some(broken) {
    @dead_ends[broken] += 1
    return true
  }

  square = @next_square(rolls, marks) else {
    proof settled_marks_fit(rolls, marks)
    return false
  }

  @exhausts(rolls, with_mark(marks, square, :pin))
    and @exhausts(rolls, with_mark(marks, square, :gap))
}

// Once the marked pins meet every count, they're an arrangement that fits.
proof fn settled_marks_fit(rolls: [Roll], marks: Marks) {
  require every roll in rolls {
    roll.squares.count(square => marks[square] == :pin) == roll.count
  }

  claim not cannot_fit(rolls, marks)

  pins = guess_of(marks)
  prove every roll in rolls { roll.fits(pins) }
}

// Picks a blank square of the roll that leaves the least choice. Rolls that have often been broken
// go first, which keeps the search in the part of the board where the trouble is.
fn Search.next_square(self, rolls: [Roll], marks: Marks) -> Square? {
  claim if result is none {
    every roll in rolls { tally(roll, marks).blanks == 0 }
  }

  var best: Int? = none, least_choice = 0.0
  for index, roll in rolls {
    left = tally(roll, marks)
    if left.blanks == 0 { continue }
    choice = F64(left.missing * (left.blanks - left.missing)) / F64(1 + @dead_ends[index])
    if best is none or choice < least_choice {
      best = index
      least_choice = choice
    }
  }

  rolls[try best].squares.first_where(square => marks[square] == :blank)
}
