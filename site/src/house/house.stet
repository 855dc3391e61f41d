// The house's game of a puzzle. It's played on a Game like the player's, whose pins it can't read.
import ../board { Pins }
import ../game { Game, differ_only_in_marks }
import ../marks { mark_for }
import ../points { Points, worth }
import ./knowledge { Knowledge }
import ./tactics { Move, next_move }

pub type HouseGame {
  // The game on a fresh rack, and then after each roll or reset.
  pub readonly steps: List<Game>,
}
  claim not @steps.is_empty()

fn knowledge_of(game: Game, is_mirrored: Bool) -> Knowledge {
  (side, rack, rolls) = (game.lane.side, game.lane.rack, game.lane.rolls)
  Knowledge { side, is_mirrored, resets_left: game.resets_left, rack, rolls }
}

fn is_solved(game: Game) -> Bool {
  board.squares(game.lane.side).all(square => game.marks[square] != :blank)
}

// The house never peeks. Two games that have given it the same counts get the same move, whatever
// pins they hide.
pub proof fn never_peeks(a: Game, b: Game, is_mirrored: Bool) {
  require a.lane.side == b.lane.side and a.resets_left == b.resets_left
  require a.lane.rack == b.lane.rack and a.lane.rolls == b.lane.rolls
  claim next_move(knowledge_of(a, is_mirrored)) == next_move(knowledge_of(b, is_mirrored))
}

// The only difference but the marks is this one move, paid for as the player would pay.
spec fn is_made(move: Move?, before: Game, after: Game) -> Bool {
  (balls, resets) = (before.balls_left - after.balls_left, before.resets_left - after.resets_left)
  after.hinted == before.hinted
    and after.near_misses == before.near_misses
    and after.outcome == before.outcome
    and match move {
      some(:roll(line)) => balls == 1
        and resets == 0
        and after.lane.rack == before.lane.rack
        and after.lane.rolls.size == before.lane.rolls.size + 1
        and before.lane.rolls.is_prefix_of(after.lane.rolls)
        and after.lane.rolls[before.lane.rolls.size].line == line
        and not after.lane.rolls[before.lane.rolls.size].is_free
      some(:reset) => balls == 0
        and resets == 1
        and after.lane.rack == before.lane.rack + 1
        and after.lane.rolls == before.lane.rolls
      none => false
    }
}

// A square is marked just when every arrangement that's still possible agrees on it.
spec fn marks_just_the_forced(game: Game, known: Knowledge) -> Bool {
  every square in board.squares(game.lane.side) {
    if game.marks[square] == :blank {
      known.leaves_open(square)
    } else {
      every pins: Pins {
        if known.admits(pins) { game.marks[square] == mark_for(pins[square]) }
      }
    }
  }
}

spec fn follows(before: Game, after: Game, is_mirrored: Bool) -> Bool {
  // It stops as soon as every square is marked.
  not is_solved(before)
    and after.lane.side == before.lane.side
    and after.lane.original_pins() == before.lane.original_pins()
    and is_made(next_move(knowledge_of(before, is_mirrored)), before, after)
    and marks_just_the_forced(after, knowledge_of(after, is_mirrored))
}

pub fn HouseGame.new(start: Game, is_mirrored: Bool) -> HouseGame {
  require start.outcome is none and start.hinted.is_empty()
  claim result.steps[0] == start
  claim every step in 1..result.steps.size {
    follows(result.steps[step - 1], result.steps[step], is_mirrored)
  }

  var game = copy start, steps: List<Game> = [copy game]
  while not is_solved(game) {
    invariant steps.size > 0 and steps[0] == start and identical(steps[steps.size - 1], game)

    move = next_move(knowledge_of(game, is_mirrored)) else break
    make(edit game, move) catch _ { break }
    mark_what_is_forced(edit game, is_mirrored)
    steps.push(copy game)
  }

  HouseGame { steps }
}

fn make(edit game: Game, move: Move) {
  claim if succeeds { is_made(move, old game, game) }
  claim game.lane.side == old game.lane.side
  claim game.lane.original_pins() == old game.lane.original_pins()

  match move {
    :roll(line) => game.roll(line)
    :reset => game.reset()
  }
}

fn mark_what_is_forced(edit game: Game, is_mirrored: Bool) {
  require game.outcome is none and game.hinted.is_empty()
  claim differ_only_in_marks(game, old game)
  claim marks_just_the_forced(game, knowledge_of(game, is_mirrored))

  forced = knowledge_of(game, is_mirrored).forced()
  for square in board.squares(game.lane.side) { game.mark(square, forced[square]) }
}

pub fn HouseGame.last_step(self) -> Int { @steps.size - 1 }

pub fn HouseGame.balls_used(self) -> Int { @steps[@last_step()].balls_used() }

// If it ever ran out with a square still open, that would be giving up.
pub fn HouseGame.points(self) -> Points {
  end = @steps[@last_step()]
  if is_solved(end) { worth(end) } else { 0 }
}
