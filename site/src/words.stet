// What the page says about each move.
import ./board { Line, Side, square_name }
import ./game { Game, Outcome, Refusal }
import ./hints { Hint }
import ./house/house { HouseGame }
import ./house/replay { Replay }
import ./lane { Roll, pins_among }
import ./marks { guess_of }
import ./points { Points }
import ./progress { Ending }

// What's said when there's no move to remark on.
pub fn between_moves(game: Game, ending: Ending?) -> Text {
  if ending is some(known) { return at_the_end(game, known) }
  if game.lane.rolls.is_empty() {
    return "Pick an arrow on the wood to roll a ball under the curtain."
  }

  "Your game is just as you left it."
}

pub fn tap_again(line: Line, side: Side) -> Text { "Tap again to roll along {line.name(side)}." }

fn capitalized(text: Str) -> Text { text[..1].upper_ascii() + text[1..] }

// As in "row 2 knocked over 3 pins".
pub fn result_of(roll: Roll, side: Side) -> Text {
  fallen = if roll.count == 0 { "no pins" } else { roll.count.with_noun("pin", "pins") }
  "{roll.line.name(side)} knocked over {fallen}"
}

pub fn after_roll(game: Game) -> Text {
  roll = game.lane.rolls.last() else panic("no ball has been rolled")
  result = "{capitalized(result_of(roll, game.lane.side))}."
  if game.balls_left == 0 { "{result} That was your last ball." } else { result }
}

pub const after_reset = "Every pin is standing again, just where it began."

pub table refusal(reason: Refusal) -> Str {
  :game_over      => "The curtain is already up."
  :no_balls       => "You're out of balls. A guess that fits every count still earns a free roll."
  :already_swept  => "That whole line is already swept, so nothing fell. You get the ball back."
  :no_resets      => "You have no resets left."
  :fresh_rack     => "Every pin is already standing."
  :nothing_forced => "No hint yet. I can't find another square that the counts force."
  :out_of_date    => "Another tab has played since, so that move wasn't made. This is how things stand."
}

// As in "1, 2 and 3".
fn listed(items: [Text]) -> Text {
  if items.size < 2 { return items.join("") }
  "{items[..items.size - 1].join(", ")} and {items[items.size - 1]}"
}

pub fn hint(hint: Hint) -> Text {
  verdict = "{square_name(hint.square)} must be {if hint.has_pin { "a pin" } else { "empty" }}"
  numbers = listed(hint.reasons.map(index => "{index + 1}"))
  rolls = match hint.reasons.size {
    1 => "roll {numbers}"
    2..=6 => "rolls {numbers} together"
    else => "{hint.reasons.size} rolls together"
  }

  marks = if hint.builds_on_marks { " and the squares that you've settled" } else { "" }
  "{verdict}, because of {rolls}{marks}."
}

pub fn broken_count(game: Game, index: Int) -> Text {
  roll = game.lane.rolls[index]
  guessed = pins_among(roll.squares, guess_of(game.marks))
  "That can't be it. Roll {index + 1}, along {roll.line.name(game.lane.side)}, knocked over"
    + " {roll.count}, but your guess has {guessed} there."
}

pub fn near_miss(free_rolls: [Roll], side: Side, was_reset: Bool) -> Text {
  results = free_rolls.map(roll => result_of(roll, side)).join(", and then ")
  reset = if was_reset { ", after a free reset" } else { "" }
  "That fits every count, but it's wrong. On the house{reset}: {results}."
}

table opening(outcome: Outcome, is_practice: Bool) -> Str {
  _         | true  => "Practice is over. "
  :strike   | false => "Strike! "
  :spare    | false => "Spare! "
  :conceded | false => ""
}

fn at_the_end(game: Game, ending: Ending) -> Text {
  (start, title) = (opening(ending.outcome, ending.is_practice), ending.picture.title)
  if ending.outcome == :conceded {
    return "{start}It was {title.lower_ascii()}. Any marks that were wrong are ringed."
  }

  var costs: List<Text> = [game.balls_used().with_noun("ball", "balls")]
  if not game.hinted.is_empty() { costs.push(game.hinted.size.with_noun("hint", "hints")) }
  if game.near_misses > 0 {
    costs.push(game.near_misses.with_noun("near miss", "near misses"))
  }

  "{start}{title}, found with {listed(costs)}."
}

pub fn in_points(points: Points) -> Text { points.with_noun("point", "points") }

pub fn house_move(replay: Replay) -> Text {
  if replay.step == 0 {
    return "The house starts on a fresh rack. Press Next to see it bowl."
  }

  move = if replay.roll() is some(roll) {
    capitalized(result_of(roll, replay.game().lane.side))
  } else {
    "The house resets the pins"
  }

  news = replay.newly_marked()
  "{move}. That forces {if news == 0 { "no new squares" } else { news.with_noun("new square", "new squares") }}."
}

pub fn house_score(house: HouseGame) -> Text {
  "The house took {house.balls_used().with_noun("ball", "balls")}, for {in_points(house.points())}."
}

// What a first game's ending adds.
pub fn final_score(points: Points, house: HouseGame) -> Text {
  winner = if points > house.points() {
    "You won."
  } else if points < house.points() {
    "The house won."
  } else {
    "You tied."
  }

  "You scored {in_points(points)}. {house_score(house)} {winner}"
}
