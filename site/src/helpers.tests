// Lets tests write squares and arrangements as a person would, and sets up games for them. The
// helpers that work the page are in player.tests.
import random

import ./board { Direction, Line, Pins, Square, square_at, square_count, square_name }
import ./game { Game }
import ./lane { Lane }
import ./marks { Mark, Marks }
import ./pictures { Puzzle }
import ./progress { Progress }

// The square with a name such as "C2".
pub fn at(name: Str) -> Square { square_at(Int(name[1] - '1'), Int(name[0] - 'A')) }

pub fn line(direction: Direction, through: Str) -> Line { Line.through(at(through), direction) }

pub fn names(squares: [Square]) -> Text { squares.map(square_name).join(" ") }

pub fn squares_with(marks: Marks, mark: Mark) -> Text {
  names(board.squares(7).filter(square => marks[square] == mark))
}

// An arrangement that has pins on the named squares, as in "A1 C2".
pub fn pins_at(squares: Str) -> Pins {
  var pins = [false; square_count]
  for name in squares.words() { pins[at(name)] = true }
  pins
}

// The arrangement of a 3×3 board that a number's lowest nine bits spell out.
pub fn small_arrangement(bits: Int) -> Pins {
  var pins = pins_at("")
  for index, square in board.squares(3) { pins[square] = (bits >> index) % 2 == 1 }
  pins
}

// Every arrangement of a 3×3 board, or just those whose first column is like their third.
pub fn small_arrangements(is_mirrored: Bool = false) -> List<Pins> {
  List.filled_by(512, small_arrangement)
    .filter(pins => not is_mirrored or [0, 7, 14].all(left => pins[left] == pins[left + 2]))
}

pub type Small = Int where 0 <= it < 3
pub data Ball { row: Small, column: Small, direction: Direction }

// A 3×3 lane that has had each rack's balls, and a reset after each rack.
pub fn small_lane<size>(pins: Pins, racks: [[Ball; size]; size]) -> Lane {
  var lane = Lane(3, pins)
  for rack in racks {
    for ball in rack {
      lane.roll(Line.through(square_at(ball.row, ball.column), ball.direction))
    }

    lane.reset()
  }

  lane
}

// A game in which some or all of the balls are rolled at random. Long lines leave the most to work
// out, so some games keep to those.
pub fn random_game(puzzle: Puzzle, seed: u32) -> Game {
  var rng = random.new(seed), game = puzzle.picture().new_game()
  (shortest, balls_to_keep) = (1 + rng.below(4), rng.below(20))
  while game.balls_left > balls_to_keep {
    choices = board.lines(game.lane.side).filter(line => game.lane.unswept(line).size >= shortest)
    if not choices.is_empty() {
      game.roll(choices[rng.below(choices.size)])
    } else if game.resets_left > 0 {
      game.reset()
    } else {
      break
    }
  }

  game
}

// This creature's row 1 is empty, and its row 4 is all pins.
pub const creature = Puzzle.creature(707888721)

// That creature is in hand, and no move has been made.
pub fn in_the_lane(is_mirroring: Bool = false) -> Progress {
  var progress = Progress()
  progress.open(creature)
  progress.set_mirroring(is_mirroring)
  progress
}

// Opens a puzzle, and wins it with no ball.
pub fn win_at_once(edit progress: Progress, puzzle: Puzzle) {
  progress.open(puzzle)
  for square, has_pin in puzzle.picture().pins() {
    if has_pin { progress.play(puzzle, game => game.mark(square, :pin)) }
  }

  _ = progress.play(puzzle, game => game.guess())
}
