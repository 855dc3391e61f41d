// Chooses a forced square to point out, and the rolls that explain it.
import ./board { Pins, Side, Square }
import ./deduce { cannot_fit, forced_marks, is_undecided, quickly_rules_out }
import ./lane { Roll, fits_all }
import ./marks { Mark, Marks, allows, mark_for, no_marks, tally, with_mark }

// Explaining a square takes a search for each roll, so only this many squares are compared.
const max_compared = 5

pub data Hint {
  square: Square,
  has_pin: Bool,
  // The positions of the rolls that force it.
  reasons: List<Int>,
  // Whether those rolls also need the forced squares that the player has marked already.
  builds_on_marks: Bool = false,
}

// Every arrangement that fits the counts agrees with the player's mark on this square.
spec fn is_settled(rolls: [Roll], marks: Marks, square: Square) -> Bool {
  every pins: Pins {
    if fits_all(rolls, pins) { marks[square] == mark_for(pins[square]) }
  }
}

spec fn keeps_settled(rolls: [Roll], marks: Marks, pins: Pins) -> Bool {
  every square: Square {
    if is_settled(rolls, marks, square) { marks[square] == mark_for(pins[square]) }
  }
}

spec fn fits_those(rolls: [Roll], positions: [Int], pins: Pins) -> Bool {
  every index in positions { 0 <= index < rolls.size and rolls[index].fits(pins) }
}

// Finds a forced square that the player hasn't marked correctly. A mistake comes before a blank.
pub fn find_hint(rolls: [Roll], side: Side, marks: Marks) -> Hint? {
  claim if result is some(hint) {
    every pins: Pins {
      if fits_all(rolls, pins) { pins[hint.square] == hint.has_pin }
    }
  }

  claim if result is some(hint) { marks[hint.square] != mark_for(hint.has_pin) }

  // The rolls that it names are enough to force the square, along with the settled marks if it says
  // that it builds on those.
  claim if result is some(hint) {
    every index in hint.reasons { 0 <= index < rolls.size }
  }

  claim if result is some(hint) {
    every pins: Pins {
      if fits_those(rolls, hint.reasons, pins)
          and (not hint.builds_on_marks or keeps_settled(rolls, marks, pins)) {
        pins[hint.square] == hint.has_pin
      }
    }
  }

  // No hint is held back.
  claim if result is none {
    every square in board.squares(side) {
      is_settled(rolls, marks, square) or is_undecided(rolls, square)
    }
  }

  forced = forced_marks(rolls, side)
  news = board.squares(side)
    .filter(square => forced[square] != :blank and forced[square] != marks[square])
  if news.is_empty() { return none }
  settled = in_common(forced, marks)
  square = news[easiest(news, rolls, forced, marks)]
  has_pin = forced[square] == :pin
  needed = reasons(rolls, denying(square, forced, settled))
  stands_alone = quickly_rules_out(picked(rolls, needed), denying(square, forced, no_marks))

  // An arrangement that has the square the other way round is one that the reasons rule out.
  prove every pins: Pins {
    if allows(settled, pins) and pins[square] != has_pin {
      allows(denying(square, forced, settled), pins)
    }
  }

  prove every pins: Pins {
    if pins[square] != has_pin { allows(denying(square, forced, no_marks), pins) }
  }

  some(Hint { square, has_pin, reasons: needed, builds_on_marks: not stands_alone })
}

// The position of the square that's most worth telling, and then simplest to explain.
fn easiest(news: [Square], rolls: [Roll], forced: Marks, marks: Marks) -> Int {
  settled = in_common(forced, marks)
  is_mistake = news.map(square => marks[square] != :blank)
  if is_mistake.find(true) is some(mistake) { return mistake }
  denials = news.map(square => denying(square, forced, settled))
  if denials.find_where(denial => broken_roll(rolls, denial) is not none) is some(plain) {
    return plain
  }

  compared = List.filled_by(min(news.size, max_compared), index => index)
  compared.min_by(index => reasons(rolls, denials[index]).size) else panic("there is no news")
}

fn in_common(a: Marks, b: Marks) -> Marks {
  claim every square: Square {
    result[square] == if a[square] == b[square] { a[square] } else { Mark.blank }
  }

  var common = no_marks
  for square, mark in a {
    if mark == b[square] { common[square] = mark }
  }

  common
}

// The settled marks, along with the opposite of what's forced on one square.
fn denying(square: Square, forced: Marks, settled: Marks) -> Marks {
  with_mark(settled, square, mark_for(forced[square] != :pin))
}

fn broken_roll(rolls: [Roll], marks: Marks) -> Int? {
  rolls.find_where(roll => tally(roll, marks).is_broken())
}

spec fn those_rule_out(rolls: [Roll], positions: [Int], marks: Marks) -> Bool {
  every pins: Pins {
    not (allows(marks, pins) and fits_those(rolls, positions, pins))
  }
}

// Drops one roll after another, for as long as those that remain still rule the denial out.
fn reasons(rolls: [Roll], denial: Marks) -> List<Int> {
  claim every index in result { 0 <= index < rolls.size }
  claim if cannot_fit(rolls, denial) { those_rule_out(rolls, result, denial) }

  if broken_roll(rolls, denial) is some(only) { return [only] }
  var kept = List.filled_by(rolls.size, index => index)
  for dropped in 0..rolls.size {
    invariant every index in kept { 0 <= index < rolls.size }

    // A roll is only dropped once the rest are known to be enough.
    invariant if cannot_fit(rolls, denial) { those_rule_out(rolls, kept, denial) }

    rest = kept.filter(index => index != dropped)
    if quickly_rules_out(picked(rolls, rest), denial) { kept = rest }
  }

  kept
}

fn picked(rolls: [Roll], positions: [Int]) -> List<Roll> {
  claim every pins: Pins {
    if fits_those(rolls, positions, pins) { fits_all(result, pins) }
  }

  positions.map(at => copy rolls[at])
}
