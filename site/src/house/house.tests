import ../pictures { Puzzle }

fn bowled(puzzle: Puzzle) -> HouseGame {
  picture = puzzle.picture()
  HouseGame(picture.new_game(), picture.is_mirrored)
}

// The house's last marks are the picture, and the rules would call them a strike.
fn expect_a_strike(house: HouseGame, balls: Int) {
  var end = copy house.steps[house.last_step()]
  expect is_solved(end) and end.guess() == :right and end.outcome == :strike
  expect house.points() == 10 + balls - house.balls_used()
  expect house.steps[..house.last_step()].all(step => not is_solved(step))
}

test "the house finds all ten frames, with at most 200 balls" {
  set_time_limit(120s)
  var balls = List<Int>()
  for number in 1..=10 {
    house = bowled(:frame(number))
    expect_a_strike(house, Puzzle.frame(number).picture().balls)
    balls.push(house.balls_used())
  }

  expect balls.sum() <= 200

  // A change to these could change who won a game that has been played.
  expect balls == [10, 13, 14, 19, 16, 11, 23, 23, 28, 20]
}

test "the house finds a creature with at most 20 balls on average" {
  set_time_limit(240s)
  var balls = 0
  for seed in 0..200 {
    house = bowled(:creature(u32(seed)))
    expect_a_strike(house, 32)
    balls += house.balls_used()
  }

  expect balls <= 20 * 200
}

test "the house is told that a creature is mirrored, and never that a frame is" (seed: u32) {
  expect Puzzle.creature(seed).picture().is_mirrored
  for number in 1..=10 { expect not Puzzle.frame(number).picture().is_mirrored }
}

test "its marks on a creature always mirror each other, and are never wrong" {
  puzzle = Puzzle.creature(u32(each(1..=10)))
  pins = puzzle.picture().pins()
  for step in bowled(puzzle).steps {
    for square, mark in step.marks {
      expect mark == step.marks[square - square % 7 + 6 - square % 7]
      expect mark == :blank or (mark == :pin) == pins[square]
    }
  }
}

test "it plays two creatures alike for as long as their counts agree" {
  set_time_limit(120s)
  games = List.filled_by(40, seed => bowled(:creature(u32(seed))).steps.last()?.lane.rolls else [])
  var longest = 0
  for index, one in games {
    for other in games[..index] {
      for ball in 0..min(one.size, other.size) {
        expect (one[ball].line, one[ball].rack) == (other[ball].line, other[ball].rack)
        longest = max(longest, ball + 1)
        if one[ball].count != other[ball].count { break }
      }
    }
  }

  expect longest >= 4
}

test "with too few balls or resets, it stops and scores nothing" {
  (balls, resets) = each((5, 2), (42, 0))
  house = HouseGame(Game(Puzzle.frame(9).picture().new_game().lane, balls, resets), false)
  expect house.points() == 0 and 5 <= house.balls_used() <= balls
}
