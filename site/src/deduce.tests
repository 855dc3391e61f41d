import ./board { Direction }
import ./game { Game }
import ./helpers {
  Ball, line, names, pins_at, random_game, small_arrangement, small_arrangements, small_lane,
  squares_with,
}
import ./lane { Lane }
import ./pictures { Puzzle }

test "a full line and an empty one are forced, but a mixed one isn't" {
  var lane = Lane(3, pins_at("A1 B1 C1 B3"))
  for through in ["A1", "A2", "A3"] { lane.roll(line(:row, through)) }
  forced = forced_marks(lane.rolls, 3)
  expect squares_with(forced, :pin) == "A1 B1 C1" and squares_with(forced, :gap) == "A2 B2 C2"
}

test "a zero says nothing about squares that were already swept" {
  var lane = Lane(3, pins_at("B1"))
  lane.roll(line(:row, "B1"))
  lane.roll(line(:column, "B1"))
  expect squares_with(forced_marks(lane.rolls, 3), :gap) == "B2 B3"
}

test "two counts can force a square that neither forces alone" {
  var lane = Lane(3, pins_at("A1 B1"))
  lane.roll(line(:row, "A1"))
  lane.reset()
  lane.roll(line(:column, "A1"))
  lane.roll(line(:row, "A1"))
  expect squares_with(forced_marks(lane.rolls, 3), :pin) == "A1"
}

test "it finds just the squares on which all the arrangements that fit agree" (
  bits: u16,
  racks: [[Ball; 3]; 3],
) {
  lane = small_lane(small_arrangement(bits), racks)
  fitting = small_arrangements().filter(pins => fits_all(lane.rolls, pins))
  forced = forced_marks(lane.rolls, 3)
  for square in board.squares(3) {
    expect (forced[square] == :pin) == fitting.all(pins => pins[square])
    expect (forced[square] == :gap) == fitting.all(pins => not pins[square])
  }
}

// The plain model, which has no limit and shares nothing with the search. It says whether the
// squares that are still none can be filled in so as to meet every count.
fn can_finish(rolls: [Roll], edit grid: [Bool?; 49]) -> Bool {
  var next: Square? = none, fewest_open = 8
  for roll in rolls {
    open = roll.squares.count(square => grid[square] is none)
    pins = roll.squares.count(square => grid[square] == true)
    if pins > roll.count or pins + open < roll.count { return false }
    freedom = if pins == roll.count or pins + open == roll.count { 0 } else { open }
    if open > 0 and freedom < fewest_open {
      next = roll.squares.first_where(square => grid[square] is none)
      fewest_open = freedom
    }
  }

  square = next else return true
  for has_pin in [true, false] {
    grid[square] = has_pin
    if can_finish(rolls, edit grid) { return true }
  }

  grid[square] = none
  false
}

// The blank squares that no arrangement which fits has the other way round from the true one. That
// each marked square is forced is proved, so this leaves those alone.
fn missed_squares(lane: Lane) -> Text {
  forced = forced_marks(lane.rolls, lane.side)
  var missed = List<Square>()
  for square in board.squares(lane.side) {
    if forced[square] != :blank { continue }
    var grid: [Bool?; 49] = [none; 49]
    grid[square] = not lane.original[square]
    if not can_finish(lane.rolls, edit grid) { missed.push(square) }
  }

  names(missed)
}

test "no forced square is missed in games of any frame" {
  set_time_limit(120s)
  number = each(1..=10)
  for seed in 0..40 {
    expect (seed, missed_squares(random_game(:frame(number), u32(100 * number + seed)).lane))
      == (seed, "")
  }
}

test "no forced square is missed in a game of any creature" (creature: u32, seed: u32) {
  expect missed_squares(random_game(:creature(creature), seed).lane) == ""
}

test "a short search is enough to leave out every roll that a hint doesn't need" {
  set_time_limit(120s)
  number = each(7..=10)
  for seed in 0..10 {
    var game = random_game(:frame(number), u32(100 * number + seed))
    loop {
      hint = game.take_hint() catch _ { break }
      for dropped in hint.reasons {
        var grid: [Bool?; 49] = [none; 49]
        for square in game.hinted { grid[square] = game.marks[square] == :pin }
        grid[hint.square] = not hint.has_pin
        rest =
          hint.reasons.filter(index => index != dropped).map(index => copy game.lane.rolls[index])
        expect can_finish(rest, edit grid)
      }
    }
  }
}

table direction_drawn_as(letter: u8) -> Direction {
  '-' => :row
  '|' => :column
  '/' => :rising
  _   => :falling
}

// The first three were among the hardest of 100,000 random games, and the rest were made harder a
// ball at a time. Each text is a rack, and each word in it a direction and a square on the line.
const hard_games: List<(Puzzle, List<Text>)> = [
  (
    :frame(9),
    [
      `|F1 /G1 -A5 /G2 -A1 -A2 |G1 -A3`,
      `-A1 |E1 /E1 \B1 |A1 -A4 -A6 |G1 -A7`,
      `/G2 |D1 |G1 |A1 |B1 |C1 |E1 |F1`,
    ],
  ),
  (
    :frame(8),
    [
      `/G4 /E1 |B1 |A1 /G1 -A6 /G3 /G2 /F1`,
      `/G3 -A3 -A5 -A4 -A7 -A6 -A2 -A1`,
      `\C1 -A3 |E1 /G1 |F1 -A7 |A1 |B1`,
    ],
  ),
  (
    :creature(63654),
    [
      `|G1 \B1 \C1 |F1 -A7 \A3 |B1 \A2 \A1`,
      `\A2 |B1 -A4 /F1 -A1 /G3 -A3 -A5 -A7 -A2`,
      `|C1 |D1 |A1 |G1 |B1 |F1 |E1`,
    ],
  ),
  (
    :frame(9),
    [
      `|F1 /G1 -A5 /G2 |C1 |G1`,
      `-A5 -A1 |E1 \B1 /E1 -A4 -A6 -A7`,
      `/G2 |D1 |B1 |G1 |A1 |C1 |E1 |F1`,
    ],
  ),
  (
    :creature(63654),
    [
      `|G1 \B1 \A2 -A7 \A3 |B1 \A1`,
      `\A2 |B1 -A4 -A1 /G3 -A3 -A5 -A7 /D1 -A2`,
      `|C1 |D1 |A1 |E1 |B1 |F1 |G1`,
    ],
  ),
]

fn played(puzzle: Puzzle, racks: [Text]) -> Game {
  var game = puzzle.picture().new_game()
  for index, rack in racks {
    if index > 0 { game.reset() }
    for ball in rack.words() { game.roll(line(direction_drawn_as(ball[0]), ball[1..])) }
  }

  game
}

test "no forced square is missed in the hardest games that have been found" {
  set_time_limit(120s)
  (puzzle, racks) = hard_games[each(0..hard_games.size)]
  expect missed_squares(played(puzzle, racks).lane) == ""
}
