// One game: the player's balls, resets, marks and guesses, up to the rise of the curtain.
import json { Json }

import ./board { Line, Pins, Square, square_count }
import ./hints { Hint, find_hint }
import ./lane { Lane, fits_all }
import ./marks { Mark, Marks, mark_for, no_marks }
import ./tiebreak { disprove, is_right }

pub type Count = Int where it >= 0

// A strike is a right first guess with no hints, and a spare is any other right guess.
pub type Outcome = strike | spare | conceded
pub Outcome is Json

pub type Refusal = game_over | no_balls | already_swept | no_resets | fresh_rack | nothing_forced

// breaks_count holds the position of the first roll that the guess doesn't fit.
pub type Verdict = right | breaks_count(Int) | fits_but_wrong

pub type Game {
  pub readonly lane: Lane,
  pub readonly balls_left: Count,
  pub readonly resets_left: Count,
  pub readonly marks: Marks = no_marks,
  pub readonly hinted: List<Square> = [],
  // The guesses that fitted every count, but were wrong.
  pub readonly near_misses: Count = 0,
  pub readonly outcome: Outcome? = none,
}
  // A hint never misleads, and its mark can't be rubbed out.
  claim every square in @hinted { @marks[square] == mark_for(@lane.original[square]) }
  // Nobody wins without having marked the true arrangement.
  claim if @outcome == :strike or @outcome == :spare { is_right(@lane, guess_of(@marks)) }
  claim if @outcome == :strike { @hinted.is_empty() and @near_misses == 0 }

pub Game is Json

pub fn Game.new(take lane: Lane, balls: Count, resets: Count) -> Game {
  Game { lane, balls_left: balls, resets_left: resets }
}

// A square that's left blank is guessed to have no pin.
pub fn guess_of(marks: Marks) -> Pins {
  claim every square: Square { result[square] == (marks[square] == :pin) }

  var pins = [false; square_count]
  for square in 0..square_count { pins[square] = marks[square] == :pin }
  pins
}

pub fn Game.is_over(self) -> Bool { @outcome is not none }

pub fn Game.balls_used(self) -> Int { @lane.rolls.count(roll => not roll.is_free) }

// A line that's been swept from end to end can only count 0, so it doesn't cost a ball.
pub fn Game.roll(edit self, line: Line) {
  spec before = old self
  claim succeeds
    == (not before.is_over() and before.balls_left > 0 and not before.lane.unswept(line).is_empty())
  claim if fails { identical(self, before) }
  claim if succeeds {
    identical(self, Game { ..before, lane: @lane, balls_left: @balls_left })
      and @balls_left == before.balls_left - 1
      and @lane.rack == before.lane.rack
      and @lane.original == before.lane.original
      and @lane.rolls.size == before.lane.rolls.size + 1
      and @lane.rolls[@lane.rolls.size - 1].count
        == lane.pins_among(line.squares(@lane.side), before.lane.standing)
  }

  if @is_over() { fail Refusal.game_over }
  if @balls_left == 0 { fail Refusal.no_balls }
  if @lane.unswept(line).is_empty() { fail Refusal.already_swept }
  @lane.roll(line)
  @balls_left -= 1
}

pub fn Game.reset(edit self) {
  spec before = old self
  claim succeeds == (not before.is_over() and before.resets_left > 0 and not before.lane.is_fresh())
  claim if fails { identical(self, before) }
  claim if succeeds {
    identical(self, Game { ..before, lane: @lane, resets_left: @resets_left })
      and @resets_left == before.resets_left - 1
      and @lane.standing == before.lane.original
      and @lane.original == before.lane.original
      and @lane.rolls == before.lane.rolls
  }

  if @is_over() { fail Refusal.game_over }
  if @resets_left == 0 { fail Refusal.no_resets }
  if @lane.is_fresh() { fail Refusal.fresh_rack }
  @lane.reset()
  @resets_left -= 1
}

pub fn Game.can_mark(self, square: Square) -> Bool { not @is_over() and not @hinted.has(square) }

pub fn Game.mark(edit self, square: Square, mark: Mark) {
  claim identical(self, Game { ..old self, marks: @marks })

  if @can_mark(square) { @marks[square] = mark }
}

pub fn Game.take_hint(edit self) -> Hint {
  spec before = old self
  claim if fails { identical(self, before) }
  claim identical(self, Game { ..before, marks: @marks, hinted: @hinted })

  // Whatever it marks is so in every arrangement that fits the recorded counts.
  claim every square: Square {
    if @marks[square] != before.marks[square] {
      every pins: Pins {
        if fits_all(@lane.rolls, pins) { @marks[square] == mark_for(pins[square]) }
      }
    }
  }

  if @is_over() { fail Refusal.game_over }
  hint = find_hint(@lane.rolls, @lane.side, @marks) else fail Refusal.nothing_forced
  @marks[hint.square] = mark_for(hint.has_pin)
  @hinted.push(hint.square)
  hint
}

// Offers the marks as the answer.
pub fn Game.guess(edit self) -> Verdict {
  spec before = old self
  spec guess = guess_of(before.marks)
  claim succeeds == not before.is_over()
  claim @balls_left == before.balls_left and @resets_left == before.resets_left
  claim @marks == before.marks and @lane.original == before.lane.original
  claim if succeeds { (result == :right) == is_right(before.lane, guess) }
  claim if succeeds { (result == :right) == @is_over() }

  // A guess that fits all the counts but is wrong gets a count that it doesn't fit.
  claim if succeeds and fits_all(before.lane.rolls, guess) and not is_right(before.lane, guess) {
    result == :fits_but_wrong
      and before.lane.rolls.is_prefix_of(@lane.rolls)
      and not fits_all(@lane.rolls, guess)
  }

  // Any other wrong guess earns nothing, and costs nothing.
  claim if fails or not fits_all(before.lane.rolls, guess) { identical(self, before) }

  if @is_over() { fail Refusal.game_over }
  pins = guess_of(@marks)
  if is_right(@lane, pins) {
    @outcome = if @hinted.is_empty() and @near_misses == 0 { :strike } else { :spare }
    return :right
  }

  if @lane.rolls.find_where(roll => not roll.fits(pins)) is some(index) {
    return :breaks_count(index)
  }

  disprove(edit @lane, pins)
  @near_misses += 1
  :fits_but_wrong
}

pub fn Game.concede(edit self) {
  claim identical(self, Game { ..old self, outcome: old @outcome else :conceded })

  if not @is_over() { @outcome = :conceded }
}
