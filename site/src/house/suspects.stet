// Finds arrangements that fit all that the house knows, for it to aim by. Nothing is marked on the
// strength of them, so this search is made to be quick and isn't proved.
import random { Rng }

import ../board { Pins, Square, square_count }
import ../lane { Roll }
import ../marks { Marks, Tally, guess_of, mark_for, no_marks, tally }
import ./knowledge { Knowledge }

pub data Suspects {
  arrangements: List<Pins>,
  // Whether no other arrangement fits.
  is_complete: Bool,
}

// Lists every arrangement that fits, or if there are more than the limit, draws that many by lot.
// The lots always fall the same way.
pub fn Suspects.new(known: Knowledge, limit: Int) -> Suspects {
  var search = Search(known)
  search.find_until(limit + 1)
  is_complete = search.found.size <= limit
  if not is_complete {
    // One search finds arrangements that are nearly alike, so each of these starts from scratch.
    search.found.clear()
    for drawn in 1..=limit { search.find_until(drawn) }
  }

  arrangements = search.found.map(pins => known.unfolded(pins))
  Suspects { arrangements, is_complete }
}

type Search {
  stand_ins: List<Square>,
  clues: List<Roll>,
  // For each square, the positions of the clues that count it.
  clues_at: List<List<Int>>,
  // How each clue measures up to the marks.
  tallies: List<Tally>,
  marks: Marks = no_marks,
  rng: Rng,
  found: List<Pins> = [],
}

fn Search.new(known: Knowledge) -> Search {
  clues = known.clues()
  var clues_at = List.filled(square_count, List<Int>())
  for index, clue in clues {
    for square in clue.squares { clues_at[square].push(index) }
  }

  stand_ins = board.squares(known.side).filter(square => known.stand_in(square) == square)
  tallies = clues.map(clue => tally(clue, no_marks))
  Search { stand_ins, clues, clues_at, tallies, rng: random.new(1) }
}

// Fills in the blanks in one way after another, until it has found as many as are wanted in all.
fn Search.find_until(edit self, wanted: Int) {
  (square, pin_first) = @next_try() else return @found.push(guess_of(@marks))
  for has_pin in [pin_first, not pin_first] {
    @marks[square] = mark_for(has_pin)
    if @count(square, has_pin, 1) { @find_until(wanted) }
    _ = @count(square, has_pin, -1)
    if @found.size == wanted { break }
  }

  @marks[square] = :blank
}

// Adds a mark to its clues' tallies, or with -1 takes it off. Returns false if one is then broken.
fn Search.count(edit self, square: Square, has_pin: Bool, step: Int) -> Bool {
  var fits = true
  for index in @clues_at[square] {
    edit left = @tallies[index]
    left.blanks -= step
    if has_pin { left.missing -= step }
    if left.is_broken() { fits = false }
  }

  fits
}

// Picks a blank square of the clue that leaves the least choice, and draws lots by that clue's odds
// for whether to try a pin there first.
fn Search.next_try(edit self) -> (Square, Bool)? {
  var tightest: Int? = none, least_choice = 0
  for index, left in @tallies {
    choice = left.missing * (left.blanks - left.missing)
    if left.blanks > 0 and (tightest is none or choice < least_choice) {
      tightest = index
      least_choice = choice
    }
  }

  index = tightest else return (try @first_blank(@stand_ins), @rng.chance(0.5))
  (square, left) = (try @first_blank(@clues[index].squares), @tallies[index])
  (
    square,
    if least_choice == 0 { left.missing > 0 } else { @rng.below(left.blanks) < left.missing },
  )
}

fn Search.first_blank(self, squares: [Square]) -> Square? {
  squares.first_where(square => @marks[square] == :blank)
}
