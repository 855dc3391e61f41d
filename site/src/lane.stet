// The pins behind the curtain, and the record of every ball that has been rolled at them.
import json { Json }

import ./board { Line, Pins, Side, Square, is_on_board }

// A rack is one setting of the pins, from a reset to the next. The first is number 1.
pub type RackNumber = Int where it >= 1

pub data Roll {
  line: Line,
  rack: RackNumber,
  // The squares that this ball was the first of its rack to cross. No others could hold a pin.
  squares: List<Square>,
  count: Int,
  is_free: Bool,
}

pub Roll is Json

pub fn pins_among(squares: [Square], pins: Pins) -> Int { squares.count(square => pins[square]) }

// Whether the ball would have knocked over the same number if the pins had been arranged this way.
pub fn Roll.fits(self, pins: Pins) -> Bool { pins_among(@squares, pins) == @count }

pub fn fits_all(rolls: [Roll], pins: Pins) -> Bool { rolls.all(roll => roll.fits(pins)) }

pub type Lane {
  pub readonly side: Side,
  // These two are private, so that the page can't look behind the curtain.
  original: Pins,
  standing: Pins,
  pub readonly rack: RackNumber,
  pub readonly rolls: List<Roll>,
}
  // A pin is standing unless a ball has crossed its square since the last reset.
  claim every square in 0..board.square_count {
    @standing[square] == (@original[square] and not was_swept(@rolls, @rack, square))
  }
  // No recorded count ever rules out the true arrangement.
  claim fits_all(@rolls, @original)
  claim every roll in @rolls {
    roll.rack <= @rack and every square in roll.squares { is_on_board(square, @side) }
  }
  // Every ball, paid or free, counted just the squares of its line that no earlier ball of its rack
  // had crossed.
  // allow(slow-guard): A game has only a few dozen rolls.
  claim every index in 0..@rolls.size { counted_its_line(@rolls[index], @rolls[..index], @side) }
  // No move changes the hidden arrangement, or a count that's been recorded.
  claim every method {
    @side == old @side and @original == old @original and (old @rolls).is_prefix_of(@rolls)
  }

pub Lane is Json

pub fn was_swept(rolls: [Roll], rack: RackNumber, square: Square) -> Bool {
  rolls.any(roll => roll.rack == rack and roll.line.crosses(square))
}

fn counted_its_line(roll: Roll, earlier: [Roll], side: Side) -> Bool {
  roll.squares
    == roll.line.squares(side).filter(square => not was_swept(earlier, roll.rack, square))
}

pub fn Lane.new(side: Side, original: Pins) -> Lane {
  claim result.side == side and result.original == original and result.rolls.is_empty()
  claim result.standing == original and result.rack == 1

  Lane { side, original, standing: original, rack: 1, rolls: [] }
}

// package.stet lets only the rules call this.
pub fn Lane.original_pins(self) -> read Pins { @original }

pub spec fn Lane.standing_pins(self) -> Pins { @standing }

pub fn Lane.is_swept(self, square: Square) -> Bool { was_swept(@rolls, @rack, square) }

// The squares of a line that could still hold a pin, as far as the player knows.
pub fn Lane.unswept(self, line: Line) -> List<Square> {
  claim every square: Square {
    result.has(square)
      == (is_on_board(square, @side) and line.crosses(square) and not @is_swept(square))
  }

  line.squares(@side).filter(square => not @is_swept(square))
}

pub fn Lane.is_fresh(self) -> Bool { not @rolls.any(roll => roll.rack == @rack) }

pub fn Lane.roll(edit self, line: Line, is_free: Bool = false) {
  // The count is exactly the pins that were still standing on the line.
  spec count = pins_among(line.squares(old @side), old @standing)
  claim @rolls
    == old @rolls + [Roll { line, rack: @rack, squares: (old self).unswept(line), count, is_free }]

  // Those pins fall, and no others.
  claim every square: Square {
    @standing[square] == (old @standing[square] and not line.crosses(square))
  }

  // However lines are worked out, the player is told just how many pins went down.
  claim count
    == board.squares(@side).count(square => (old @standing)[square] and not @standing[square])

  claim @side == old @side and @original == old @original and @rack == old @rack

  squares = @unswept(line)
  fallen = pins_among(line.squares(@side), @standing)
  proof only_unswept_pins_fall(self, line.squares(@side))
  for square in 0..board.square_count {
    if line.crosses(square) { @standing[square] = false }
  }

  @rolls.push(Roll { line, rack: @rack, squares, count: fallen, is_free })
}

// This is why a count of standing pins is also a clue to the original arrangement.
proof fn only_unswept_pins_fall(lane: Lane, squares: [Square]) {
  claim pins_among(squares, lane.standing)
    == pins_among(squares.filter(square => not lane.is_swept(square)), lane.original)

  if squares.size > 0 { only_unswept_pins_fall(lane, squares[..squares.size - 1]) }
}

pub fn Lane.reset(edit self) {
  claim @standing == @original and @is_fresh()
  claim @side == old @side and @original == old @original and @rolls == old @rolls
  claim @rack == old @rack + 1

  @standing = @original
  @rack += 1
}
