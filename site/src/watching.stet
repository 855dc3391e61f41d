// The house's game of the puzzle in hand, and how far the player has watched it.
import ./cues { Cue }
import ./house/house { HouseGame }
import ./house/replay { Replay }
import ./session

// The house is given a picture, and so has no game of it until the player's is over. Bowling that
// takes a moment, and is put off until this is read.
pub live house_game =
  session.ending.map(ending => HouseGame(ending.picture.new_game(), ending.picture.is_mirrored))

// How many of the house's moves have been shown, while the player is watching its game.
var shown_step: Int? = none

pub live replay: Replay? = if @shown_step is some(step) and @house_game is some(house) {
  Replay { house, step }
} else {
  none
}

pub live is_on = @replay is not none

// Goes to the house's game after this many of its moves. Returns the cues that act out a step
// forward, and none for any other.
pub fn go_to(step: Int) -> List<Cue> {
  is_forward = @shown_step == step - 1
  @shown_step = step
  if is_forward and @replay is some(replay) { replay.cues() } else { [] }
}

pub fn stop() { @shown_step = none }
