// The house's game as the player watches it, a step at a time.
import ../board
import ../cues { Cue, for_roll }
import ../game { Game }
import ../lane { Roll }
import ../layout { arrow_for }
import ./house { HouseGame }

// At step 0 the house has made no move.
pub data Replay { house: HouseGame, step: Int }

pub fn Replay.game(self) -> read Game { @house.steps[@step] }

// The game as it was before this step's move.
pub fn Replay.before(self) -> read Game { @house.steps[max(@step - 1, 0)] }

pub fn Replay.is_at_the_end(self) -> Bool { @step == @house.last_step() }

// This step's ball, unless it's a reset.
pub fn Replay.roll(self) -> read Roll? { @game().lane.rolls.get(@before().lane.rolls.size) }

pub fn Replay.newly_marked(self) -> Int {
  (before, after) = (@before().marks, @game().marks)
  board.squares(@game().lane.side).count(square => before[square] != after[square])
}

pub fn Replay.cues(self) -> List<Cue> {
  var cues: List<Cue> = if @roll() is some(roll) {
    for_roll(arrow_for(roll.line, @game().lane.side), :paid, roll.count)
  } else {
    [:resetting]
  }

  if @is_at_the_end() { cues.push(:raising) }
  cues
}
