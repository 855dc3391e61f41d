// Copies the player's marks from each half of a creature to the other. A hint's mark can't be
// changed, so it's only ever copied from.
import ./board { Square, column_of, max_side, row_of, square_at, square_count }
import ./game { Game }
import ./marks { Mark, Marks }

// A creature fills the largest board.
pub fn image_of(square: Square) -> Square {
  claim result / 7 == square / 7 and result % 7 + square % 7 == 6

  square_at(row_of(square), max_side - 1 - column_of(square))
}

// Gives each mark that has changed to its mirror image.
pub fn copy_changes(edit game: Game, before: Marks) {
  after = game.marks
  for square in 0..square_count {
    if after[square] != before[square] { game.mark(image_of(square), after[square]) }
  }
}

pub fn match_halves(edit game: Game) {
  before = game.marks
  for square in 0..square_count {
    image = image_of(square)
    yields = before[square] == :blank
      or game.hinted.has(image)
      or (square > image and before[image] != :blank)
    if yields { game.mark(square, before[image]) }
  }
}
