// Copies the player's marks from each half of a creature to the other. A hint's mark is never
// changed, and is copied only when the switch is turned on.
import ./board { Square, column_of, max_side, row_of, square_at, square_count }
import ./game { Game, differ_only_in_marks }
import ./marks { Mark, Marks }

// A creature fills the largest board.
pub fn image_of(square: Square) -> Square {
  claim result / 7 == square / 7 and result % 7 + square % 7 == 6

  square_at(row_of(square), max_side - 1 - column_of(square))
}

// Mirroring is free, and leaves a hint's mark alone.
pub spec fn is_only_remarked(before: Game, after: Game) -> Bool {
  differ_only_in_marks(after, before)
    and every square in before.hinted { after.marks[square] == before.marks[square] }
}

// Marks a square, and if that changes it, its mirror image too.
pub fn mark_pair(edit game: Game, square: Square, mark: Mark) {
  spec before = old game
  spec is_changed = before.can_mark(square) and before.marks[square] != mark
  claim is_only_remarked(before, game)
  claim every other: Square {
    spec is_in_pair = other == square or other == image_of(square)
    game.marks[other]
      == if is_changed and is_in_pair and before.can_mark(other) {
        mark
      } else {
        before.marks[other]
      }
  }

  if not game.can_mark(square) or game.marks[square] == mark { return }
  game.mark(square, mark)
  game.mark(image_of(square), mark)
}

// The mark that a pair ends up with: a hint's, or else the left one's unless that's blank.
spec fn shared_mark(game: Game, square: Square) -> Mark {
  left = if square % 7 <= 3 { square } else { image_of(square) }
  if game.hinted.has(image_of(left)) or game.marks[left] == :blank {
    game.marks[image_of(left)]
  } else {
    game.marks[left]
  }
}

pub spec fn is_matched_up(before: Game, after: Game) -> Bool {
  is_only_remarked(before, after) and every square: Square {
    before.hinted.has(square) or after.marks[square] == shared_mark(before, square)
  }
}

pub fn match_halves(edit game: Game) {
  require not game.is_over()
  claim is_matched_up(old game, game)

  // No mark is rubbed out, and only two hints could leave a pair that differs.
  claim every square: Square {
    game.marks[square] != :blank or (old game).marks[square] == :blank
  }

  claim every square: Square {
    game.marks[square] == game.marks[image_of(square)]
      or (game.hinted.has(square) and game.hinted.has(image_of(square)))
  }

  before = game.marks
  for square in 0..square_count {
    image = image_of(square)
    yields = before[square] == :blank
      or game.hinted.has(image)
      or (square > image and before[image] != :blank)
    if yields { game.mark(square, before[image]) }
  }
}
