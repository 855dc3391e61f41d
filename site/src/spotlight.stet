// The rolls that are picked out on the curtain, by their positions on the score sheet.

// A move or a press has picked these out.
pub var rolls: List<Int> = []

// This one's box is only being pointed at.
var previewed: Int? = none

pub live featured: List<Int> = if @previewed is some(index) { [index] } else { @rolls }

pub fn move_to(rolls: [Int]) {
  @rolls = rolls
  @previewed = none
}

pub fn toggle(rolls: [Int]) {
  @rolls = if @rolls == rolls { [] } else { rolls }
}

pub fn preview(roll: Int?) { @previewed = roll }
