// A move is made at once, and then acted out on the stage as a series of cues.
import ./layout { Arrow }

// A ball that finds nothing but swept squares is handed back, and isn't recorded.
pub type Ball = paid | free | returned

pub type Cue = rolling(Arrow, Ball) | counting(Arrow, Int) | resetting | raising | cheering

pub table seconds_for(cue: Cue) -> F64 {
  :rolling(_, :free) => 1.1
  :rolling(_, _)     => 0.7
  :counting(_, _)    => 0.8
  :resetting         => 0.7
  :raising           => 1.8
  :cheering          => 2.6
}

pub fn for_roll(arrow: Arrow, ball: Ball, count: Int) -> List<Cue> {
  [:rolling(arrow, ball), :counting(arrow, count)]
}

// Whether the page would give the ending away if it said what happened before this cue was over.
pub fn Cue.is_suspenseful(self) -> Bool { self is :rolling(_, _) | :resetting | :raising }
