// The saved games, which all of a browser's tabs share, and the one that's in hand.
import storage

import ./game { Game, Refusal }
import ./moves
import ./pictures { Puzzle }
import ./progress { Progress }

// The stage is cleared whenever this tab learns of another's save, even if that's only in catch_up.
live saved =
  storage.slot("bowling-behind-the-curtain", Progress(), on.outside_change: moves.clear_stage())

pub live progress = @saved.value
pub live puzzle = @progress.current
pub live game = @progress.game(@puzzle)
pub live ending = @progress.ending(@puzzle)
pub live is_practice = @progress.is_practice(@puzzle)
pub live side = @game.lane.side
pub live can_guess = @game.marks.has(:pin)

// The page goes on showing this while a move is acted out.
pub var before_last_move = Progress()

pub fn read_again() { @saved.read_again() }

// A tab that was frozen may have missed another's saves. Its next move then only brings it up to
// date, so that nothing is spent on a game that the player hasn't seen.
pub fn catch_up() {
  @before_last_move = @progress
  read_again()
  if @progress != @before_last_move { fail Refusal.out_of_date }
}

// Changes the newest save, whichever tab made it.
pub fn change(make_change: pure fn(edit Progress)) { @saved.change(make_change) }

pub fn play<R: Owned>(puzzle: Puzzle, move: pure fn(edit Game) -> R fails Refusal) -> R
    fails Refusal {
  @saved.change(it => it.play(puzzle, move))
}
