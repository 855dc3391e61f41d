// What's kept in the browser: a game for each puzzle that's been begun, and which one is in hand.
import json { Json }

import ./board { Square }
import ./card { Card }
import ./game { Game, Outcome }
import ./marks { Mark }
import ./mirror
import ./pictures { FrameNumber, Picture, Puzzle, frame_count }
import ./points { Points, for_a_win, scored }

part mirrored_moves

pub type Progress {
  pub readonly current: Puzzle = :frame(1),
  games: Map<Puzzle, Game> = Map(),
  // How the first game ended, for each puzzle that has been played again since.
  first_outcomes: Map<Puzzle, Outcome> = Map(),
  // What that game scored, for each such frame. Earlier versions didn't keep this.
  first_points: Map<FrameNumber, Points> = Map(),
  // What each creature's first game scored, oldest first.
  creature_points: List<Points> = [],
  // Whether "Mirror my marks" is on.
  pub readonly is_mirroring: Bool = false,
}
  // A game that's still on is never thrown away. Only a move in it can change it, or a mark or
  // the switch, which change just its marks.
  claim every method except [play, mark, set_mirroring] {
    every puzzle: Puzzle {
      (old self).game(puzzle).is_over() or @game(puzzle) == (old self).game(puzzle)
    }
  }
  // The switch stays as it was left.
  claim every method except [set_mirroring] { @is_mirroring == old @is_mirroring }
  // Only playing a frame again makes it practice.
  claim every method except [start_over] {
    every number: FrameNumber {
      @is_practice(:frame(number)) == (old self).is_practice(:frame(number))
    }
  }
  // Once a frame has a result, nothing changes it.
  claim every method {
    every number: FrameNumber {
      (old self).result_of(:frame(number)) is none
        or @result_of(:frame(number)) == (old self).result_of(:frame(number))
    }
  }
  // Nor does anything change its points.
  claim every method {
    every number: FrameNumber {
      (old self).points_of(number) is none or @points_of(number) == (old self).points_of(number)
    }
  }
  // A creature's points are never changed or dropped, and only a move can add any.
  claim every method { (old @creature_points).is_prefix_of(@creature_points) }
  claim every method except [play] { @creature_points == old @creature_points }

pub Progress is Json

pub fn Progress.new() -> Progress { Progress {} }

// A saved game is set aside if it's of a picture that has since been redrawn.
pub fn Progress.game(self, puzzle: Puzzle) -> Game {
  spec picture = puzzle.picture()
  claim result.lane.side == picture.side() and result.lane.original_pins() == picture.pins()
  claim if @games.get(puzzle) is some(kept)
      and kept.lane.side == picture.side()
      and kept.lane.original_pins() == picture.pins() {
    result == kept
  } else {
    result == picture.new_game()
  }

  fresh = puzzle.picture().new_game()
  saved = @games.get(puzzle) else return fresh
  if saved.lane.side == fresh.lane.side
      and saved.lane.original_pins() == fresh.lane.original_pins() {
    saved
  } else {
    fresh
  }
}

// Every game of a puzzle but its first is practice.
pub fn Progress.is_practice(self, puzzle: Puzzle) -> Bool { @first_outcomes.has(puzzle) }

// A puzzle's result is the outcome of its first game.
pub fn Progress.result_of(self, puzzle: Puzzle) -> Outcome? {
  claim if @is_practice(puzzle) { result is not none } else { result == @game(puzzle).outcome }

  if @first_outcomes.get(puzzle) is some(first) { first } else { @game(puzzle).outcome }
}

// A frame's points are those of its first game, and it has them just when it has a result.
pub fn Progress.points_of(self, number: FrameNumber) -> Points? {
  claim (result is none) == (@result_of(:frame(number)) is none)
  claim if not @is_practice(:frame(number)) { result == scored(@game(:frame(number))) }

  first = @first_outcomes.get(:frame(number)) else return scored(@game(:frame(number)))
  if @first_points.get(number) is some(points) { return points }

  // An earlier version threw that game away, so only its outcome is known.
  if first == :conceded { 0 } else { for_a_win }
}

pub fn Progress.frames_total(self) -> Int {
  claim result == range_list(1, 11).sum(number => @points_of(number) else 0)

  List.filled_by(frame_count, index => index + 1).sum(number => @points_of(number) else 0)
}

pub data Ending { picture: Picture, outcome: Outcome, is_practice: Bool }

// This is the page's only way to a picture, and it gives none until that puzzle's game is over.
pub fn Progress.ending(self, puzzle: Puzzle) -> Ending? {
  claim (result is none) == (@game(puzzle).outcome is none)
  claim if result is some(ending) {
    ending.picture == puzzle.picture() and @game(puzzle).outcome == ending.outcome
  }

  claim if result is some(ending) { ending.is_practice == @is_practice(puzzle) }

  outcome = try @game(puzzle).outcome
  Ending { picture: puzzle.picture(), outcome, is_practice: @is_practice(puzzle) }
}

// Makes a move in one puzzle's game.
pub fn Progress.play<R, E>(edit self, puzzle: Puzzle, move: fn(edit Game) -> R fails E) -> R
    fails E {
  claim @current == old @current
  claim every other: Puzzle {
    other == puzzle or @games.get(other) == (old @games).get(other)
  }

  claim if fails { identical(self, old self) }

  // A creature's points go on the card once, with the move that ends its first game.
  claim if (old self).is_for_the_card(puzzle) and scored(@game(puzzle)) is some(points) {
    @creature_points == old @creature_points + [points]
  } else {
    @creature_points == old @creature_points
  }

  var game = @game(puzzle)
  result = move(edit game)
  if @is_for_the_card(puzzle) and scored(game) is some(points) { @creature_points.push(points) }
  @games[puzzle] = game
  result
}

// The player's own marks go through here, and this is the only move that's mirrored.
pub fn Progress.mark(edit self, puzzle: Puzzle, square: Square, mark: Mark) {
  claim identical(self, Progress { ..old self, games: @games })
  claim every other: Puzzle {
    other == puzzle or @games.get(other) == (old @games).get(other)
  }

  claim mirror.is_only_remarked((old self).game(puzzle), @game(puzzle))

  if @is_mirroring and puzzle is :creature(_) {
    @play(puzzle, game => mirror.mark_pair(edit game, square, mark))
  } else {
    @play(puzzle, game => game.mark(square, mark))
  }
}

pub fn Progress.has_mirror_switch(self) -> Bool {
  claim result == (@current is not :frame(_) and @game(@current).outcome is none)

  @current is :creature(_) and not @game(@current).is_over()
}

pub fn Progress.set_mirroring(edit self, is_on: Bool) {
  spec before = old self
  claim if before.has_mirror_switch() { @is_mirroring == is_on } else { identical(self, before) }
  claim identical(self, Progress { ..before, games: @games, is_mirroring: @is_mirroring })
  claim every other: Puzzle {
    other == @current or @games.get(other) == before.games.get(other)
  }

  claim if is_on and before.has_mirror_switch() {
    mirror.is_matched_up(before.game(@current), @game(@current))
  } else {
    identical(@games, before.games)
  }

  if not @has_mirror_switch() { return }
  @is_mirroring = is_on
  if is_on {
    var game = @game(@current)
    mirror.match_halves(edit game)
    @games[@current] = game
  }
}

// Whether this is a creature whose first game is on. One that has been replaced isn't, though a
// question about giving it up may still be open in another tab.
fn Progress.is_for_the_card(self, puzzle: Puzzle) -> Bool {
  puzzle is :creature(_) and @games.has(puzzle) and @result_of(puzzle) is none
}

pub fn Progress.card(self) -> Card {
  Card(@creature_points, is_one_on: @games.keys().any(puzzle => @is_for_the_card(puzzle)))
}

// The creature that was met last, which is the only one that's kept.
pub fn Progress.creature(self) -> Puzzle? {
  @games.keys().first_where(puzzle => puzzle is :creature(_))
}

pub fn Progress.unfinished_creature(self) -> Puzzle? {
  claim if result is none {
    every puzzle, _ in @games { puzzle is :frame(_) or @game(puzzle).is_over() }
  }

  for puzzle, _ in @games {
    if puzzle is :creature(_) and not @game(puzzle).is_over() { return puzzle }
  }

  none
}

// While a creature's game is on, asking for another goes back to that one.
pub fn Progress.open(edit self, puzzle: Puzzle) {
  spec kept = if puzzle is :creature(_) { (old self).unfinished_creature() } else { none }
  claim @current == (kept else puzzle)

  // Opening a puzzle loses neither its game nor any frame's.
  claim @game(puzzle) == (old self).game(puzzle)
  claim every number: FrameNumber {
    @games.get(:frame(number)) == (old @games).get(:frame(number))
  }

  if puzzle is :creature(_) {
    if @unfinished_creature() is some(unfinished) {
      @current = unfinished
      return
    }

    @games.retain((other, _) => other is :frame(_) or other == puzzle)
    @first_outcomes.retain((other, _) => other is :frame(_) or other == puzzle)
    @games[puzzle] = @game(puzzle)
  }

  @current = puzzle
}

pub fn Progress.start_over(edit self, puzzle: Puzzle) {
  claim @current == old @current
  claim if (old self).game(puzzle).is_over() { @game(puzzle) == puzzle.picture().new_game() }
  claim every other: Puzzle {
    other == puzzle or @games.get(other) == (old @games).get(other)
  }

  // The new game is practice, and no other becomes so or stops being so.
  claim every other: Puzzle {
    @is_practice(other)
      == ((old self).is_practice(other) or (other == puzzle and (old self).game(puzzle).is_over()))
  }

  outcome = @game(puzzle).outcome else return
  if not @is_practice(puzzle) {
    if puzzle is :frame(number) and scored(@game(puzzle)) is some(points) {
      @first_points[number] = points
    }

    @first_outcomes[puzzle] = outcome
  }

  @games[puzzle] = puzzle.picture().new_game()
}

// The first frame with no result after the one in hand, going round to the start if need be.
pub fn Progress.next_frame(self) -> Puzzle? {
  claim if result is some(next) { next is :frame(_) and @result_of(next) is none }
  claim if result is none {
    every number: FrameNumber { @result_of(:frame(number)) is not none }
  }

  after = if @current is :frame(number) { Int(number) } else { 0 }
  List
    .filled_by(frame_count, step => Puzzle.frame((after + step) % frame_count + 1))
    .first_where(puzzle => @result_of(puzzle) is none)
}
