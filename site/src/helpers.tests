// Lets tests write squares and arrangements as a person would, and play games at random.
import random

import ./board { Direction, Line, Pins, Square, square_at, square_count, square_name }
import ./game { Game }
import ./pictures { Puzzle }

// The square with a name such as "C2".
pub fn at(name: Str) -> Square { square_at(Int(name[1] - '1'), Int(name[0] - 'A')) }

pub fn line(direction: Direction, through: Str) -> Line { Line.through(at(through), direction) }

pub fn names(squares: [Square]) -> Text { squares.map(square_name).join(" ") }

// An arrangement that has pins on the named squares, as in "A1 C2".
pub fn pins_at(squares: Str) -> Pins {
  var pins = [false; square_count]
  for name in squares.words() { pins[at(name)] = true }
  pins
}

// A game in which some or all of the balls are rolled at random. Long lines leave the most to work
// out, so some games keep to those.
pub fn random_game(puzzle: Puzzle, seed: u32) -> Game {
  var rng = random.new(seed), game = puzzle.picture().new_game()
  (shortest, balls_to_keep) = (1 + rng.below(4), rng.below(20))
  while game.balls_left > balls_to_keep {
    choices = board.lines(game.lane.side).filter(line => game.lane.unswept(line).size >= shortest)
    if not choices.is_empty() {
      game.roll(choices[rng.below(choices.size)])
    } else if game.resets_left > 0 {
      game.reset()
    } else {
      break
    }
  }

  game
}
