// Chooses the house's next move. It's given only what the house knows, and so can't peek. All of
// its sums are in whole numbers, so that it plays alike in every browser.
import ../board { Line, Pins, Square, max_side }
import ../lane { pins_among, was_swept }
import ./knowledge { Knowledge }
import ./suspects { Suspects }

pub type Move = roll(Line) | reset

// A ball is aimed by at most this many of the arrangements that are still possible.
const max_suspects = 100

// There are few racks, so a square is worth saving too. A ball is worth this many of them.
const squares_to_a_ball = 20

// Near the end, a rack is given up if its best ball would cost over this percentage of a fresh
// one's.
const percent_worth_a_reset = 140

// The lower its cost, the better a ball along this line would tell the suspects apart.
data Shot { line: Line, cost: Int }

// This is none if no move could tell the house any more.
pub fn next_move(known: Knowledge) -> Move? {
  suspects = Suspects(known, max_suspects)
  lineup = suspects.arrangements
  everywhere = board.squares(known.side)
  in_doubt = everywhere.filter(square => lineup.any(pins => pins[square] != lineup[0][square]))
  unswept = in_doubt.filter(square => not was_swept(known.rolls, known.rack, square))
  choices = shots(known, lineup, unswept)

  // On the last rack, two suspects that no later ball could tell apart would lose the game.
  if known.resets_left == 0 {
    safest = try choices.min_by(shot => (confused_for_good(shot.line, lineup, unswept), shot.cost))
    return :roll(safest.line)
  }

  on_a_fresh_rack = try shots(known, lineup, in_doubt).min_by(shot => shot.cost)
  best = choices.min_by(shot => shot.cost) else return :reset
  is_poor = 100 * best.cost > percent_worth_a_reset * on_a_fresh_rack.cost
  if suspects.is_complete and is_poor { :reset } else { :roll(best.line) }
}

// The lines along which the suspects don't all give the same count, on these squares.
fn shots(known: Knowledge, lineup: [Pins], squares: [Square]) -> List<Shot> {
  var found = List<Shot>()
  for line in board.lines(known.side) {
    crossed = squares.filter(square => line.crosses(square))
    var with_count = [0; max_side + 1]
    for pins in lineup { with_count[pins_among(crossed, pins)] += 1 }
    if with_count.has(lineup.size) { continue }

    // Each suspect would be left among all those that give the same count.
    left = with_count.sum(suspects => suspects * suspects)
    found.push(Shot { line, cost: left * (squares_to_a_ball + crossed.size) })
  }

  found
}

// How many suspects would give the same count as another, and match it on all that's left unswept.
fn confused_for_good(line: Line, lineup: [Pins], unswept: [Square]) -> Int {
  crossed = unswept.filter(square => line.crosses(square))
  rest = unswept.filter(square => not line.crosses(square))
  looks = lineup.map(pins => (pins_among(crossed, pins), rest.map(square => pins[square])))
  lineup.size - Set.of(looks).size
}
