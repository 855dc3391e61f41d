import ./helpers { random_game }
import ./layout { square_under }
import ./pictures { FrameNumber }

// A badge's number is 0.1 from its middle at most, and the next badge reaches 0.19 from its own.
fn expect_legible(rolls: [Roll]) {
  shown = placed(rolls)
  expect shown.size == rolls.size and rolls.all(roll => shown.any(it => it.roll == roll))
  for index, one in shown {
    expect square_under(one.badge, 7) is some(square) and one.roll.squares.has(square)
    for other in shown[..index] { expect one.badge.distance_to(other.badge) > 0.29 }
  }
}

test "every count of a rack or a hint can be read, on a square that its ball counted" (
  number: FrameNumber,
  seed: u32,
) {
  set_time_limit(120s)
  var game = random_game(:frame(number), seed)
  for rack in 1..=game.lane.rack {
    expect_legible(game.lane.rolls.filter(roll => roll.rack == rack))
  }

  loop {
    hint = game.take_hint() catch _ { break }
    expect_legible(hint.reasons.map(index => copy game.lane.rolls[index]))
  }
}
