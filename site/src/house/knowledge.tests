import ../helpers { Ball, line, names, pins_at, small_arrangements, small_lane }
import ../lane { Lane }

pub fn known_from(lane: Lane, is_mirrored: Bool) -> Knowledge {
  Knowledge { side: lane.side, is_mirrored, resets_left: 0, rack: lane.rack, rolls: lane.rolls }
}

test "an odd count across a mirrored row forces its middle, and a column forces its twin" {
  var lane = Lane(5, pins_at("B1 C1 D1"))
  lane.roll(line(:row, "A1"))
  lane.roll(line(:column, "E1"))
  for (is_mirrored, expected) in [(false, "E2 E3 E4 E5"), (true, "C1 A2 E2 A3 E3 A4 E4 A5 E5")] {
    forced = known_from(lane, is_mirrored).forced()
    expect names(board.squares(7).filter(square => forced[square] != :blank)) == expected
  }
}

test "it marks just the squares on which all the possible arrangements agree" (
  pick: u16,
  is_mirrored: Bool,
  racks: [[Ball; 2]; 2],
) {
  all = small_arrangements(is_mirrored: is_mirrored)
  lane = small_lane(all[Int(pick) % all.size], racks)
  possible = all.filter(pins => fits_all(lane.rolls, pins))
  forced = known_from(lane, is_mirrored).forced()
  for square in board.squares(3) {
    expect (forced[square] == :pin) == possible.all(pins => pins[square])
    expect (forced[square] == :gap) == possible.all(pins => not pins[square])
  }
}
