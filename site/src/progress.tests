import ./helpers { line }

test "the next frame skips those that are finished, and goes round" {
  var progress = Progress { current: :frame(9) }
  for number in [9, 10, 1] { progress.play(:frame(number), game => game.concede()) }
  expect progress.next_frame() == :frame(2)
  for number in 2..=8 { progress.play(:frame(number), game => game.concede()) }
  expect progress.next_frame() is none
}

test "a creature is replaced only once it's over, and opening it again keeps its rolls" {
  var progress = Progress {}
  progress.open(:creature(1))
  progress.open(:creature(2))
  expect progress.current == :creature(1)
  progress.play(:creature(1), game => game.concede())
  progress.open(:creature(2))
  progress.play(:creature(2), game => game.roll(line(:row, "A1")))
  progress.open(:frame(1))
  progress.open(:creature(2))
  expect progress.games.keys() == [:creature(2)] and progress.game(:creature(2)).balls_used() == 1
}

test "there's no next frame once all have a result, though some are being practiced" {
  var progress = Progress {}
  for number in 1..=10 {
    progress.play(:frame(number), game => game.concede())
    progress.start_over(:frame(number))
  }

  expect progress.next_frame() is none
}

test "a creature's result is forgotten along with its game" {
  var progress = Progress {}
  progress.open(:creature(1))
  progress.play(:creature(1), game => game.concede())
  progress.start_over(:creature(1))
  progress.play(:creature(1), game => game.concede())
  progress.open(:creature(1))
  expect progress.is_practice(:creature(1))
  progress.open(:creature(2))
  expect progress.first_outcomes.is_empty()
}

test "a saved game of some other picture isn't played" {
  var progress = Progress {}
  progress.games[:frame(1)] = Puzzle.frame(2).picture().new_game()
  expect progress.game(:frame(1)) == Puzzle.frame(1).picture().new_game()
}

// The page wrote this when it first shipped. A save is dropped if it breaks a claim of Lane or
// Game.
const first_save: Str = embed "golden/first-save.json"

test "a game that an earlier version saved is still read" {
  game = json.decode<Progress>(first_save).game(:frame(1))
  expect game.lane.rolls.map(roll => roll.count) == [2, 1, 4, 3, 3]
  expect game.balls_left == 22 and game.near_misses == 1 and game.hinted.size == 1
}

test "a save is refused if a roll leaves out a square that its ball crossed" {
  // A1 has no pin, so the count still fits.
  expect json.try_decode<Progress>(first_save.replace("[0,8,16,24,32]", "[8,16,24,32]")) is none
}
