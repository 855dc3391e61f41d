// What the page shows of the game on the stage, which is the player's or else the house's. A move
// is made at once, so what hasn't yet been acted out is held back here.
import ./game { Game }
import ./house/replay { Replay }
import ./lane { RackNumber, Roll }
import ./marks { Marks }
import ./points { scored }
import ./progress { Ending }
import ./session
import ./show
import ./watching
import ./words

// All that depends on whose game it is. The caption is said when there's no move to remark on.
data Sight { game: Game, marks: Marks, ending: Ending?, caption: Text, final_score: Text? }

fn players_sight() -> Sight {
  (own, known) = (session.game, session.ending)
  Sight {
    game: own,
    marks: own.marks,
    ending: known,
    caption: words.between_moves(own, known),
    final_score: players_score(),
  }
}

// This asks for the house's game last, so that the curtain needn't wait for that to be bowled.
fn players_score() -> Text? {
  if show.is_in_suspense or session.is_practice { return none }
  points = try scored(session.game)
  words.final_score(points, try watching.house_game)
}

// The house makes its marks once its ball is out, and only then can the curtain rise.
fn houses_sight(replay: Replay) -> Sight {
  is_done = replay.is_at_the_end() and not show.is_in_suspense
  Sight {
    game: replay.game(),
    marks: if show.unseen_rolls > 0 { replay.before().marks } else { replay.game().marks },
    ending: if is_done or show.cue is :raising { session.ending } else { none },
    caption: words.house_move(replay),
    final_score: if is_done { words.house_score(replay.house) } else { none },
  }
}

live sight = if watching.replay is some(replay) { houses_sight(replay) } else { players_sight() }

pub live game = @sight.game
pub live marks = @sight.marks
pub live ending = @sight.ending
pub live caption = @sight.caption
pub live final_score = @sight.final_score

pub live rolls: List<Roll> = @game.lane.rolls[..max(@game.lane.rolls.size - show.unseen_rolls, 0)]
pub live rack: RackNumber = max(@game.lane.rack - show.unseen_resets, 1)

// The strip and the card wait for the player's curtain.
pub live progress = if show.is_in_suspense { session.before_last_move } else { session.progress }
