import ../helpers { Ball, small_arrangements, small_lane }
import ../lane { fits_all }
import ./knowledge { known_from }

test "the suspects all fit, and are all that do unless there are too many" (
  pick: u16,
  is_mirrored: Bool,
  racks: [[Ball; 2]; 2],
) {
  all = small_arrangements(is_mirrored: is_mirrored)
  lane = small_lane(all[Int(pick) % all.size], racks)
  possible = all.filter(pins => fits_all(lane.rolls, pins))
  suspects = Suspects(known_from(lane, is_mirrored), 12)
  expect suspects.is_complete == (possible.size <= 12)
  expect suspects.arrangements.size == min(possible.size, 12)
  expect suspects.arrangements.all(pins => possible.has(pins))
  if suspects.is_complete { expect possible.all(pins => suspects.arrangements.has(pins)) }
}
