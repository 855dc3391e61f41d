// What the page says about each move.
import ./board { Side }
import ./game { Game, Refusal }
import ./lane { Roll }

pub const welcome = "Pick an arrow on the wood to roll a ball under the curtain."

pub fn capitalized(text: Str) -> Text { text[..1].upper_ascii() + text[1..] }

// As in "row 2 knocked over 3 pins".
pub fn result_of(roll: Roll, side: Side) -> Text {
  fallen = if roll.count == 0 { "no pins" } else { roll.count.with_noun("pin", "pins") }
  "{roll.line.name(side)} knocked over {fallen}"
}

pub fn after_roll(game: Game) -> Text {
  roll = game.lane.rolls.last() else panic("no ball has been rolled")
  result = "{capitalized(result_of(roll, game.lane.side))}."
  if game.balls_left == 0 { "{result} That was your last ball." } else { result }
}

pub const after_reset = "Every pin is standing again, just where it began."

pub table refusal(reason: Refusal) -> Str {
  :game_over      => "The curtain is already up."
  :no_balls       => "You're out of balls. A guess that fits every count still earns a free roll."
  :already_swept  => "That whole line is already swept, so nothing fell. You get the ball back."
  :no_resets      => "You have no resets left."
  :fresh_rack     => "Every pin is already standing."
  :nothing_forced => "No hint yet. I can't find another square that the counts force."
}
