// Proves that the player learns only the counts. Each function makes the same move in two games
// that look alike, whatever pins they hide, and says that they still do. Nothing calls them.
part of game

// All that's known of a game but its pins.
spec fn look_alike(a: Game, b: Game) -> Bool {
  identical(a, Game { ..b, lane: a.lane })
    and a.lane.side == b.lane.side
    and a.lane.rack == b.lane.rack
    and a.lane.rolls == b.lane.rolls
}

type Answer<T> = given(T) | refused(Refusal)

pub fn a_roll_shows_only_its_count(edit a: Game, edit b: Game, line: Line) -> ProofOnly<Bool>
    fails nothing {
  proved require look_alike(a, b)
  claim result

  spec have_same_count = lane.pins_among(line.squares(a.lane.side), a.lane.standing_pins())
    == lane.pins_among(line.squares(b.lane.side), b.lane.standing_pins())
  first = refusal_of(() => a.roll(line))
  second = refusal_of(() => b.roll(line))
  proof_only(first == second and (look_alike(a, b) or (first is none and not have_same_count)))
}

pub fn a_reset_shows_nothing(edit a: Game, edit b: Game) -> ProofOnly<Bool> fails nothing {
  proved require look_alike(a, b)
  claim result

  first = refusal_of(() => a.reset())
  second = refusal_of(() => b.reset())
  proof_only(first == second and look_alike(a, b))
}

pub fn a_mark_shows_nothing(
  edit a: Game,
  edit b: Game,
  square: Square,
  mark: Mark,
) -> ProofOnly<Bool> fails nothing {
  proved require look_alike(a, b)
  claim result

  a.mark(square, mark)
  b.mark(square, mark)
  proof_only(look_alike(a, b))
}

pub fn a_hint_goes_by_the_counts_alone(edit a: Game, edit b: Game) -> ProofOnly<Bool>
    fails nothing {
  proved require look_alike(a, b)
  claim result

  first = answer_to(() => a.take_hint())
  second = answer_to(() => b.take_hint())
  proof_only(first == second and look_alike(a, b))
}

// A guess that fits every count is meant to tell the player something.
pub fn a_guess_that_breaks_a_count_shows_nothing(edit a: Game, edit b: Game) -> ProofOnly<Bool>
    fails nothing {
  proved require look_alike(a, b) and not fits_all(a.lane.rolls, guess_of(a.marks))
  claim result

  first = answer_to(() => a.guess())
  second = answer_to(() => b.guess())
  proof_only(first == second and look_alike(a, b))
}

fn answer_to<T>(move: fn() -> T fails Refusal) -> Answer<T> {
  :given(move() catch reason { return :refused(reason) })
}

fn refusal_of(move: fn() fails Refusal) -> Refusal? {
  move() catch reason { return reason }
  none
}
