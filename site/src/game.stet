// One game: the player's balls, resets, marks and guesses, up to the rise of the curtain.
import json { Json }

import ./board { Line, Pins, Square }
import ./hints { Hint, find_hint }
import ./lane { Lane, Roll, fits_all }
import ./marks { Mark, Marks, guess_of, mark_for, no_marks }
import ./tiebreak { disprove, is_right, needs_reset, would_tell }

part secrecy

pub type Count = Int where it >= 0

// A strike is a right first guess with no hints, and a spare is any other right guess.
pub type Outcome = strike | spare | conceded
pub Outcome is Json

pub type Refusal =
  | game_over
  | no_balls
  | already_swept
  | no_resets
  | fresh_rack
  | nothing_forced
  | out_of_date

// breaks_count holds the position of the first roll that the guess doesn't fit.
pub type Verdict = right | breaks_count(Int) | fits_but_wrong

pub type Game {
  pub readonly lane: Lane,
  pub readonly balls_left: Count,
  pub readonly resets_left: Count,
  pub readonly marks: Marks = no_marks,
  pub readonly hinted: List<Square> = [],
  // The guesses that fitted every count, but were wrong.
  pub readonly near_misses: Count = 0,
  pub readonly outcome: Outcome? = none,
}
  // A hint never misleads, and its mark can't be rubbed out.
  claim every square in @hinted { @marks[square] == mark_for(@lane.original_pins()[square]) }
  // Nobody wins without having marked the true arrangement.
  claim if @outcome == :strike or @outcome == :spare { is_right(@lane, guess_of(@marks)) }
  // A win is a strike just when it had no help, and a free roll on the sheet is always help.
  claim if @outcome == :strike { @hinted.is_empty() and @near_misses == 0 }
  claim if @outcome == :spare { not @hinted.is_empty() or @near_misses > 0 }
  claim (@near_misses > 0) == @lane.rolls.any(roll => roll.is_free)
  // These hold for every move, including one that's added later. Nothing changes once the curtain
  // is up, the pins are never rearranged, and no count or hint is ever taken back.
  claim every method {
    if old @outcome is not none { identical(self, old self) }
  }
  claim every method {
    @lane.side == old @lane.side and @lane.original_pins() == old @lane.original_pins()
  }
  claim every method {
    (old @lane.rolls).is_prefix_of(@lane.rolls) and (old @hinted).is_prefix_of(@hinted)
  }
  // A ball is only ever lost to a roll that the sheet shows as paid, and each of those costs one.
  claim every method {
    @balls_left + @balls_used() == old @balls_left + (old self).balls_used()
  }

pub Game is Json

pub fn Game.new(take lane: Lane, balls: Count, resets: Count) -> Game {
  require lane.rolls.is_empty()
  claim result.lane == lane and result.balls_left == balls and result.resets_left == resets
  claim result.outcome is none and result.hinted.is_empty() and result.near_misses == 0
  claim every mark in result.marks { mark == :blank }

  Game { lane, balls_left: balls, resets_left: resets }
}

pub spec fn differ_only_in_marks(a: Game, b: Game) -> Bool {
  identical(a, Game { ..b, marks: a.marks })
}

pub fn Game.is_over(self) -> Bool { @outcome is not none }

pub fn Game.balls_used(self) -> Int { @lane.rolls.count(roll => not roll.is_free) }

// A line that's been swept from end to end can only count 0, so it doesn't cost a ball.
pub fn Game.roll(edit self, line: Line) {
  spec before = old self
  claim succeeds
    == (not before.is_over() and before.balls_left > 0 and not before.lane.unswept(line).is_empty())
  claim if fails { identical(self, before) }
  claim if succeeds {
    identical(self, Game { ..before, lane: @lane, balls_left: @balls_left })
      and @balls_left == before.balls_left - 1
      and @lane.rack == before.lane.rack
  }

  // One paid roll is recorded, and its count is exactly the pins that were standing on the line.
  spec squares = before.lane.unswept(line)
  spec count = lane.pins_among(line.squares(before.lane.side), before.lane.standing_pins())
  claim if succeeds {
    @lane.rolls
      == before.lane.rolls + [Roll { line, rack: before.lane.rack, squares, count, is_free: false }]
  }

  // Those pins fall, and no others.
  claim if succeeds {
    every square: Square {
      @lane.standing_pins()[square]
        == (before.lane.standing_pins()[square] and not line.crosses(square))
    }
  }

  if @is_over() { fail Refusal.game_over }
  if @balls_left == 0 { fail Refusal.no_balls }
  if @lane.unswept(line).is_empty() { fail Refusal.already_swept }
  @lane.roll(line)
  @balls_left -= 1
}

pub fn Game.reset(edit self) {
  spec before = old self
  claim succeeds == (not before.is_over() and before.resets_left > 0 and not before.lane.is_fresh())
  claim if fails { identical(self, before) }
  claim if succeeds {
    identical(self, Game { ..before, lane: @lane, resets_left: @resets_left })
      and @resets_left == before.resets_left - 1
      and @lane.standing_pins() == before.lane.original_pins()
      and @lane.rack == before.lane.rack + 1
      and @lane.is_fresh()
      and @lane.rolls == before.lane.rolls
  }

  if @is_over() { fail Refusal.game_over }
  if @resets_left == 0 { fail Refusal.no_resets }
  if @lane.is_fresh() { fail Refusal.fresh_rack }
  @lane.reset()
  @resets_left -= 1
}

pub fn Game.can_mark(self, square: Square) -> Bool {
  claim result == (@outcome is none and not @hinted.has(square))

  not @is_over() and not @hinted.has(square)
}

pub fn Game.mark(edit self, square: Square, mark: Mark) {
  claim identical(self, Game { ..old self, marks: @marks })

  // Any square takes any mark, unless the game is over or a hint has settled it. No other changes.
  spec is_open = old @outcome is none and not (old @hinted).has(square)
  claim @marks[square] == if is_open { mark } else { (old @marks)[square] }
  claim every other: Square { other == square or @marks[other] == (old @marks)[other] }

  if @can_mark(square) { @marks[square] = mark }
}

pub fn Game.take_hint(edit self) -> Hint {
  spec before = old self
  claim if fails { identical(self, before) }
  claim identical(self, Game { ..before, marks: @marks, hinted: @hinted })

  // It's refused only if there's none to give. Otherwise it marks the one square that it names, and
  // is recorded.
  spec found = find_hint(before.lane.rolls, before.lane.side, before.marks)
  claim succeeds == (not before.is_over() and found is not none)
  claim if succeeds {
    found == result and @hinted == before.hinted + [result.square]
  }

  claim if succeeds {
    @marks[result.square] == (if result.has_pin { Mark.pin } else { Mark.gap })
      and every square: Square {
        (@marks[square] != before.marks[square]) == (square == result.square)
      }
  }

  // Whatever it marks is so in every arrangement that fits the recorded counts.
  claim every square: Square {
    if @marks[square] != before.marks[square] {
      every pins: Pins {
        if fits_all(@lane.rolls, pins) { @marks[square] == mark_for(pins[square]) }
      }
    }
  }

  if @is_over() { fail Refusal.game_over }
  hint = find_hint(@lane.rolls, @lane.side, @marks) else fail Refusal.nothing_forced
  @marks[hint.square] = mark_for(hint.has_pin)
  @hinted.push(hint.square)
  hint
}

// Offers the marks as the answer.
pub fn Game.guess(edit self) -> Verdict {
  spec before = old self
  spec guess = guess_of(before.marks)
  claim succeeds == not before.is_over()
  claim @balls_left == before.balls_left and @resets_left == before.resets_left
  claim @marks == before.marks
  claim if succeeds { (result == :right) == is_right(before.lane, guess) }
  claim if succeeds { (result == :right) == @is_over() }

  // A win changes only the outcome.
  spec had_help = not before.hinted.is_empty() or before.lane.rolls.any(roll => roll.is_free)
  claim if succeeds and result == :right {
    identical(self, Game { ..before, outcome: @outcome })
      and @outcome == (if had_help { Outcome.spare } else { Outcome.strike })
  }

  // A guess that fits all the counts but is wrong is recorded as a near miss, and gets a count that
  // it doesn't fit.
  spec is_near_miss =
    not before.is_over() and fits_all(before.lane.rolls, guess) and not is_right(before.lane, guess)
  claim if succeeds { (result == :fits_but_wrong) == is_near_miss }
  claim if is_near_miss {
    identical(self, Game { ..before, lane: @lane, near_misses: @near_misses })
      and @near_misses == before.near_misses + 1
      and not fits_all(@lane.rolls, guess)
  }

  // The house stands the pins up just when no ball could reach a wrong square. It then rolls one
  // free ball, or two if there's no line along which one would do.
  spec first_free = before.lane.rolls.size
  claim if is_near_miss {
    @lane.rack == before.lane.rack + Int(needs_reset(before.lane, guess))
  }

  claim if is_near_miss {
    1 <= @lane.rolls.size - first_free <= 2 and every index in first_free..@lane.rolls.size {
      @lane.rolls[index].is_free and @lane.rolls[index].rack == @lane.rack
    }
  }

  claim if @lane.rolls.size == first_free + 2 {
    every line: Line { not would_tell(before.lane, @lane.rack, line, guess) }
  }

  // Any other wrong guess earns nothing and costs nothing, and is told the first count that it
  // breaks.
  claim if fails or not fits_all(before.lane.rolls, guess) { identical(self, before) }
  claim if succeeds and result is :breaks_count(index) {
    0 <= index < @lane.rolls.size
      and not @lane.rolls[index].fits(guess)
      and fits_all(@lane.rolls[..index], guess)
  }

  if @is_over() { fail Refusal.game_over }
  pins = guess_of(@marks)
  if is_right(@lane, pins) {
    @outcome = if @hinted.is_empty() and @near_misses == 0 { :strike } else { :spare }
    return :right
  }

  if @lane.rolls.find_where(roll => not roll.fits(pins)) is some(index) {
    return :breaks_count(index)
  }

  disprove(edit @lane, pins)
  @near_misses += 1
  :fits_but_wrong
}

pub fn Game.concede(edit self) {
  claim identical(self, Game { ..old self, outcome: old @outcome else :conceded })

  if not @is_over() { @outcome = :conceded }
}
