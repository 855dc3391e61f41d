// The house's game of a puzzle. It's played on a Game like the player's, whose pins it can't read.
import ../board
import ../game { Game }
import ../points { Points, worth }
import ./knowledge { Knowledge }
import ./tactics { Move, next_move }

pub type HouseGame {
  // The game on a fresh rack, and then after each roll or reset.
  pub readonly steps: List<Game>,
}

fn knowledge_of(game: Game, is_mirrored: Bool) -> Knowledge {
  (side, rack, rolls) = (game.lane.side, game.lane.rack, game.lane.rolls)
  Knowledge { side, is_mirrored, resets_left: game.resets_left, rack, rolls }
}

fn is_solved(game: Game) -> Bool {
  board.squares(game.lane.side).all(square => game.marks[square] != :blank)
}

pub fn HouseGame.new(take start: Game, is_mirrored: Bool) -> HouseGame {
  var game = start, steps: List<Game> = [copy game]
  while not is_solved(game) {
    move = next_move(knowledge_of(game, is_mirrored)) else break
    make(edit game, move) catch _ { break }
    mark_what_is_forced(edit game, is_mirrored)
    steps.push(copy game)
  }

  HouseGame { steps }
}

fn make(edit game: Game, move: Move) {
  match move {
    :roll(line) => game.roll(line)
    :reset => game.reset()
  }
}

fn mark_what_is_forced(edit game: Game, is_mirrored: Bool) {
  forced = knowledge_of(game, is_mirrored).forced()
  for square in board.squares(game.lane.side) { game.mark(square, forced[square]) }
}

pub fn HouseGame.last_step(self) -> Int { @steps.size - 1 }

pub fn HouseGame.balls_used(self) -> Int { @steps[@last_step()].balls_used() }

// If it ever ran out with a square still open, that would be giving up.
pub fn HouseGame.points(self) -> Points {
  end = @steps[@last_step()]
  if is_solved(end) { worth(end) } else { 0 }
}
