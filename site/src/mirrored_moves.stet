// Proves what the switch does to the two moves that change a mark. Each function makes its move as
// the page does, and says what comes of it. Nothing calls them.
part of progress

import ./board { Pins, Square }
import ./lane { fits_all }
import ./marks { Mark, mark_for }
import ./mirror { image_of, is_only_remarked }

// A mark has taken a bare game from before to plain, and the saved one to played. With the switch
// on, a mark that it changed is on the mirror image too, unless a hint has that. Nothing else
// differs.
spec fn adds_only_the_image(before: Game, plain: Game, played: Game, is_on: Bool) -> Bool {
  is_only_remarked(plain, played) and every square: Square {
    spec image = image_of(square)
    spec is_copied =
      is_on and plain.marks[image] != before.marks[image] and not plain.hinted.has(square)
    played.marks[square] == plain.marks[if is_copied { image } else { square }]
  }
}

// The switch counts only in a creature's game. Otherwise a mark does just what Game.mark says.
pub fn a_mark_is_mirrored(
  edit progress: Progress,
  puzzle: Puzzle,
  square: Square,
  mark: Mark,
) -> ProofOnly<Bool> fails nothing {
  claim result

  spec is_on = progress.is_mirroring and puzzle is not :frame(_)
  before = progress.game(puzzle)
  var plain = copy before
  plain.mark(square, mark)
  progress.mark(puzzle, square, mark)
  proof_only(adds_only_the_image(before, plain, progress.game(puzzle), is_on))
}

// This is the rule: whatever the switch says, a hint leaves the saved game just as Game.take_hint
// leaves a bare one. So it's given, refused, recorded and paid for as that method says.
pub fn a_hint_is_not_mirrored(edit progress: Progress, puzzle: Puzzle) -> ProofOnly<Bool>
    fails nothing {
  claim result

  var plain = progress.game(puzzle)
  _ = plain.take_hint() catch _ {}
  _ = progress.play(puzzle, game => game.take_hint()) catch _ {}
  spec played = progress.game(puzzle)
  proof_only(is_only_remarked(plain, played) and played.marks == plain.marks)
}

// This is the harm, put without comparing to Game.take_hint, so that it would still be caught if
// that method went wrong. Hint changes the mark of just the square that it names, and only as the
// counts force.
pub fn a_hint_marks_one_forced_square(edit progress: Progress, puzzle: Puzzle) -> ProofOnly<Bool>
    fails nothing {
  claim result

  before = progress.game(puzzle)
  hint = progress.play(puzzle, game => game.take_hint()) catch _ {
    return proof_only(progress.game(puzzle).marks == before.marks)
  }

  spec marks = progress.game(puzzle).marks
  spec is_alone = every square: Square {
    (marks[square] != before.marks[square]) == (square == hint.square)
  }

  spec is_forced = every pins: Pins {
    if fits_all(before.lane.rolls, pins) { marks[hint.square] == mark_for(pins[hint.square]) }
  }

  proof_only(is_alone and is_forced)
}
