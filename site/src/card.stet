// The open lane's cards. Every ten creatures make one, in the order that they were played.
import ./points { Points }

pub const card_size = 10

pub data Card {
  // Which of the ten is in hand. It's 0 until a creature has been taken in.
  place: Int,
  total: Int,
  // The highest total of any finished card, which may be this one.
  best: Int?,
}

spec fn total_of(scores: [Points], card: Int) -> Int { scores[10 * card..10 * card + 10].sum() }

// scores has the points of each creature's first game, except for one that's still on.
pub fn Card.new(scores: [Points], is_one_on: Bool) -> Card {
  spec met = scores.size + Int(is_one_on)
  claim result.place == if met == 0 { 0 } else { (met - 1) % 10 + 1 }
  claim result.total == scores[met - result.place..].sum()
  claim (result.best is none) == (scores.size < 10)
  claim if result.best is some(best) {
    (any card in 0..scores.size / 10 { total_of(scores, card) == best })
      and every card in 0..scores.size / 10 { total_of(scores, card) <= best }
  }

  begun = scores.size + Int(is_one_on)
  start = max(begun - 1, 0) / card_size * card_size
  finished = List.filled_by(
    scores.size / card_size,
    card => scores[card * card_size..(card + 1) * card_size].sum(),
  )

  Card { place: begun - start, total: scores[start..].sum(), best: finished.max() }
}

expect Card([], is_one_on: false) == Card { place: 0, total: 0, best: none }
expect Card([4, 5], is_one_on: true) == Card { place: 3, total: 9, best: none }

test "a finished card stays until the next creature, and the best needn't be the first or last" {
  scores: List<Points> = List.filled(10, 2) + List.filled(10, 5) + List.filled(10, 3)
  expect Card(scores, is_one_on: false) == Card { place: 10, total: 30, best: 50 }
  expect Card(scores, is_one_on: true) == Card { place: 1, total: 0, best: 50 }
  expect Card(scores[..19], is_one_on: true) == Card { place: 10, total: 45, best: 20 }
}
