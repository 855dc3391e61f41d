import ./helpers { at, line, pins_at, small_arrangement, small_arrangements }

fn small_game() -> Game { Game(Lane(3, pins_at("A1 B1 C1 B2")), 3, 1) }

fn mark_pins(edit game: Game, squares: Str) {
  for name in squares.words() { game.mark(at(name), :pin) }
}

test "balls run out, but a line that's already swept doesn't cost one" {
  var game = small_game()
  game.roll(line(:row, "A1"))
  expect game.roll(line(:rising, "A1")) fails Refusal.already_swept
  game.roll(line(:row, "A2"))
  game.roll(line(:column, "A1"))
  expect game.roll(line(:column, "B1")) fails Refusal.no_balls
}

test "resets run out, and none is wasted on a fresh rack" {
  var game = small_game()
  expect game.reset() fails Refusal.fresh_rack
  game.roll(line(:row, "A1"))
  game.reset()
  game.roll(line(:row, "A1"))
  expect game.reset() fails Refusal.no_resets
}

test "a right first guess is a strike, and ends the game" {
  var game = small_game()
  mark_pins(edit game, "A1 B1 C1 B2")
  expect game.guess() == :right
  game.concede()
  expect game.outcome == :strike
  expect game.roll(line(:row, "A1")) fails Refusal.game_over
}

test "a hint's mark stays, and makes the win a spare" {
  var game = small_game()
  expect game.take_hint() fails Refusal.nothing_forced
  game.roll(line(:row, "A1"))
  expect game.take_hint().square == at("A1")
  game.mark(at("A1"), :gap)
  mark_pins(edit game, "B1 C1 B2")
  expect game.guess() == :right
  expect game.outcome == :spare
}

test "a wrong guess earns a roll only while it fits the counts" {
  var game = small_game()
  game.roll(line(:row, "A1"))
  expect game.guess() == :breaks_count(0)
  mark_pins(edit game, "A1 B1 C1")
  expect game.guess() == :fits_but_wrong
  expect game.guess() == :breaks_count(1)
  expect game.balls_left == 2 and game.balls_used() == 1 and game.lane.rolls.size == 2
  mark_pins(edit game, "B2")
  expect game.guess() == :right
  expect game.outcome == :spare
}

test "with no balls or resets at all, guessing whatever fits still wins in the end" (bits: u16) {
  var game = Game(Lane(3, small_arrangement(bits)), 0, 0)
  for pins in small_arrangements() {
    if game.is_over() or not fits_all(game.lane.rolls, pins) { continue }
    for square in board.squares(3) { game.mark(square, mark_for(pins[square])) }
    _ = game.guess()
  }

  expect game.is_over()
}
