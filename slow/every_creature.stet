// Has the house bowl every creature that there is, which takes a few minutes.
//
//     stet build slow/every_creature.stet && tmp/every_creature
import parallel

import /site/src/board { Pins, Square }
import /site/src/game { Game }
import /site/src/house/house { HouseGame }
import /site/src/lane { Lane }
import /site/src/pictures { Puzzle }

// The squares of a creature's left half that are left to chance, going by a thousand of them.
fn chancy_squares() -> List<Square> {
  sample = List.filled_by(1000, seed => Puzzle.creature(u32(seed)).picture().pins())
  board.squares(7)
    .filter(square => board.column_of(square) <= 3)
    .filter(square => sample.any(pins => pins[square] != sample[0][square]))
}

// The balls that the house takes, or none if it runs out.
fn balls_for(chancy: [Square], bits: Int) -> Int? {
  picture = Puzzle.creature(0).picture()
  var pins = picture.pins()
  for index, square in chancy {
    pins[square] = (bits >> index) % 2 == 1
    pins[board.square_at(board.row_of(square), 6 - board.column_of(square))] = pins[square]
  }

  house = HouseGame(Game(Lane(7, pins), picture.balls, picture.resets), picture.is_mirrored)
  if house.points() > 0 { house.balls_used() } else { none }
}

fn main() -> u8 {
  chancy = chancy_squares()
  creatures = List.filled_by(1 << chancy.size, bits => bits)
  balls = parallel.map(creatures, bits => balls_for(chancy, bits)).filter_map(used => used)
  average = F64(balls.sum()) / F64(balls.size)
  Console.print("It found {balls.size} of {creatures.size} creatures.")
  Console.print("It took {average.to_fixed(1)} balls on average, and {balls.max() else 0} at most.")
  if balls.size == creatures.size and average <= 20.0 { 0 } else { 1 }
}
