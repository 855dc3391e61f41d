// Works out what the recorded counts force. Nothing here is ever shown the true arrangement.
import ./board { Pins, Side, Square }
import ./lane { Roll, fits_all }
import ./marks { Marks, allows, no_marks, tally, with_mark }

// A search gives up after this many steps, so that no set of counts can hang the page.
const max_steps = 20_000

// Every arrangement that fits the counts agrees with these marks.
pub spec fn are_forced(marks: Marks, rolls: [Roll]) -> Bool {
  every pins: Pins {
    if fits_all(rolls, pins) { allows(marks, pins) }
  }
}

// Marks each square that's the same in every arrangement that fits the counts.
pub fn forced_marks(rolls: [Roll], side: Side) -> Marks {
  claim are_forced(result, rolls)

  var known = no_marks
  for square in board.squares(side) {
    invariant are_forced(known, rolls)

    if rules_out(rolls, with_mark(known, square, :gap)) {
      known[square] = :pin
    } else if rules_out(rolls, with_mark(known, square, :pin)) {
      known[square] = :gap
    }
  }

  known
}

spec fn cannot_fit(rolls: [Roll], marks: Marks) -> Bool {
  every pins: Pins { not (allows(marks, pins) and fits_all(rolls, pins)) }
}

// Whether a search shows that no way of completing the marks fits all the counts.
pub fn rules_out(rolls: [Roll], marks: Marks) -> Bool {
  claim if result { cannot_fit(rolls, marks) }

  var search = Search { steps_left: max_steps, dead_ends: List.filled(rolls.size, 0) }
  search.exhausts(rolls, marks)
}

// dead_ends says how often each roll has ended a line of search.
type Search { steps_left: Int, dead_ends: List<Int> }

// Tries both marks on one blank square after another, and returns true if every way breaks a count.
fn Search.exhausts(edit self, rolls: [Roll], marks: Marks) -> Bool {
  claim if result { cannot_fit(rolls, marks) }

  if @steps_left == 0 { return false }
  @steps_left -= 1
  if rolls.find_where(roll => tally(roll, marks).is_broken()) is some(broken) {
    @dead_ends[broken] += 1
    return true
  }

  square = @next_square(rolls, marks) else return false
  @exhausts(rolls, with_mark(marks, square, :pin))
    and @exhausts(rolls, with_mark(marks, square, :gap))
}

// Picks a blank square of the roll that leaves the least choice. Rolls that have often been broken
// go first, which keeps the search in the part of the board where the trouble is.
fn Search.next_square(self, rolls: [Roll], marks: Marks) -> Square? {
  var best: Int? = none, least_choice = 0.0
  for index, roll in rolls {
    left = tally(roll, marks)
    if left.blanks == 0 { continue }
    choice = F64(left.missing * (left.blanks - left.missing)) / F64(1 + @dead_ends[index])
    if best is none or choice < least_choice {
      best = index
      least_choice = choice
    }
  }

  rolls[try best].squares.first_where(square => marks[square] == :blank)
}
