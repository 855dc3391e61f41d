// The pictures that the pinsetter makes: ten frames in order, and then endless creatures.
import json { Json }
import random

import ./board { Pins, Side, Square, column_of, row_of, square_count }
import ./game { Count, Game }
import ./lane { Lane }

pub const frame_count = 10

pub type FrameNumber = Int where 1 <= it <= frame_count
pub type Puzzle = frame(FrameNumber) | creature(seed: u32)
pub Puzzle is Json

pub data Picture {
  title: Text,
  teaser: Text,
  balls: Count,
  resets: Count,
  // A dot is a square with no pin, and a letter is a pin on a spot of that color.
  rows: List<Text>,
  // Whether the player is told that its left mirrors its right.
  is_mirrored: Bool = false,
}

table color_for(letter: u8) -> Literal? {
  'r' => "#f0484f"
  'o' => "#ff9433"
  'y' => "#ffd23e"
  'g' => "#55c46a"
  'b' => "#45a5f5"
  'v' => "#b07cf2"
  'w' => "#e8dcc4"
  _   => none
}

pub fn Picture.side(self) -> Side { @rows.size }

// The color under a square's pin, if it has one.
pub fn Picture.color(self, square: Square) -> Literal? {
  row = try @rows.get(row_of(square))
  color_for(try row.bytes.get(column_of(square)))
}

pub fn Picture.pins(self) -> Pins {
  // The picture that the curtain rises on is the arrangement that was played.
  claim every square: Square { result[square] == (@color(square) is not none) }

  var pins = [false; square_count]
  for square in 0..square_count { pins[square] = @color(square) is not none }
  pins
}

pub fn Picture.new_game(self) -> Game {
  claim result.lane.side == @side() and result.lane.original_pins() == @pins()
  claim result.balls_left == @balls and result.resets_left == @resets
  claim result.lane.rolls.is_empty() and result.outcome is none and result.hinted.is_empty()

  Game(Lane(@side(), @pins()), @balls, @resets)
}

pub fn Puzzle.teaser(self) -> Text { @picture().teaser }

pub fn Puzzle.picture(self) -> Picture {
  match self {
    :frame(number) => frames[number - 1]
    :creature(seed) => creature(seed)
  }
}

fn drawn(title: Str, teaser: Str, balls: Count, resets: Count, art: Str) -> Picture {
  Picture { title, teaser, balls, resets, rows: art.lines().map(row => row.replace(" ", "")) }
}

const frames: List<Picture> = [
  drawn("A heart", "It skips a beat at every strike.", balls: 26, resets: 3, art: """
    . r . r .
    r r r r r
    r r r r r
    . r r r .
    . . r . .
    """),
  drawn("A house", "It always wins, they say.", balls: 24, resets: 2, art: """
    . . r . .
    . r r r .
    r r r r r
    y y . y y
    y y . y y
    """),
  drawn("A musical note", "Take one, or hold one.", balls: 22, resets: 2, art: """
    . . v v .
    . . v . v
    . . v . .
    v v v . .
    v v v . .
    """),
  drawn("A rubber duck", "Good advice when a ball comes flying.", balls: 34, resets: 2, art: """
    . y y . . .
    o y y . . .
    . . y . . y
    . y y y y y
    . y y y y y
    . . y y y .
    """),
  drawn("A sailboat", "It gets there on thin air.", balls: 32, resets: 2, art: """
    . . w . . .
    . . w w . .
    . . w w w .
    . . w . . .
    b b b b b b
    . b b b b .
    """),
  drawn("A mug of cocoa", "It has a handle on things.", balls: 30, resets: 2, art: """
    . w . w . .
    . . . . . .
    g g g g g g
    g g g g . g
    g g g g g g
    g g g g . .
    """),
  drawn("An umbrella", "It goes up when the rest comes down.", balls: 44, resets: 2, art: """
    . . v r v . .
    . v v r v v .
    v v r r r v v
    . . . w . . .
    . . . w . . .
    . w . w . . .
    . w w w . . .
    """),
  drawn("An anchor", "Thrown away when it's wanted.", balls: 42, resets: 2, art: """
    . . . b . . .
    . . b b b . .
    . . . b . . .
    . . . b . . .
    b . . b . . b
    b b . b . b b
    . b b b b b .
    """),
  drawn("A cat", "It knocks things over for free.", balls: 42, resets: 2, art: """
    o . o . . . .
    o o o . . o o
    o o o . . . o
    . w o o . . o
    . w o o o . o
    . o o o o . o
    . o . o o o .
    """),
  drawn("A trophy", "You've earned it.", balls: 40, resets: 2, art: """
    y y y y y y y
    y . y y y . y
    y y y y y y y
    . . y y y . .
    . . . y . . .
    . . . y . . .
    . o o o o o .
    """),
]

const creature_moods: List<Text> = ["A grumpy", "A sleepy", "A dapper", "A bashful", "A jolly"]
const creature_kinds: List<Text> = ["gutter goblin", "pin gremlin", "lane lurker", "alley imp"]

// A creature is its own mirror image, and always has a head with two eyes. In its stencil, a #
// is a pin and a ? is left to chance.
fn creature(seed: u32) -> Picture {
  var rng = random.new(seed)
  ink = ["r", "o", "y", "g", "b", "v"][rng.below(6)]
  var rows = List<Text>()
  for stencil in ["????", "?###", "?#.#", "?##?", "??##", "?#??", "???."] {
    var half = ""
    for cell in stencil.bytes {
      half.add(if cell == '#' or (cell == '?' and rng.chance(0.5)) { ink } else { "." })
    }

    rows.push("{half}{half[2..3]}{half[1..2]}{half[0..1]}")
  }

  mood = creature_moods[rng.below(creature_moods.size)]
  kind = creature_kinds[rng.below(creature_kinds.size)]
  teaser = "A creature of the pinsetter's own. Its left mirrors its right."
  Picture { title: "{mood} {kind}", teaser, balls: 32, resets: 2, rows, is_mirrored: true }
}
