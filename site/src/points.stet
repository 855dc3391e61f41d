// What a game scores. The player and the house are scored alike.
import ./game { Game }

pub type Points = Int where it >= 0

pub const for_a_win = 10
pub const hint_cost = 2
pub const near_miss_cost = 3

// What a win would score, with the game as it stands.
pub fn worth(game: Game) -> Points {
  claim result == max(10 + game.balls_left - 2 * game.hinted.size - 3 * game.near_misses, 1)

  penalty = hint_cost * game.hinted.size + near_miss_cost * game.near_misses
  max(for_a_win + game.balls_left - penalty, 1)
}

// This is none while the game is on.
pub fn scored(game: Game) -> Points? {
  claim (result is none) == (game.outcome is none)
  claim if game.outcome == :strike or game.outcome == :spare { result == worth(game) }

  // However much help it took, a win beats giving up.
  claim (result == 0) == (game.outcome == :conceded)

  if (try game.outcome) == :conceded { 0 } else { worth(game) }
}
