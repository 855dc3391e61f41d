import ./board { column_of, square_name }
import ./helpers { at, creature, in_the_lane, line, squares_with }
import ./marks { next_mark }
import ./progress { Progress }
import ./points

fn mark(edit progress: Progress, squares: Str, mark: Mark) {
  for name in squares.words() { progress.mark(creature, at(name), mark) }
}

fn pins_and_gaps(progress: Progress) -> (Text, Text) {
  marks = progress.game(creature).marks
  (squares_with(marks, :pin), squares_with(marks, :gap))
}

// Row 4's count forces all of its squares, and a hint mends a mistake before it fills a blank.
fn get_a_hint_for(edit progress: Progress, name: Str) {
  progress.play(creature, game => game.roll(line(:row, "A4")))
  mark(edit progress, name, :gap)
  expect progress.play(creature, game => game.take_hint()).square == at(name)
}

test "a hint's mirror image keeps its mark, and the hint is paid for once" {
  var progress = in_the_lane(is_mirroring: true)
  get_a_hint_for(edit progress, "B4")
  game = progress.game(creature)
  expect pins_and_gaps(progress) == ("B4", "F4") and game.hinted == [at("B4")]
  expect points.worth(game) == 39
}

test "a hint's mark stays, whether it or its mirror image is marked" {
  var progress = in_the_lane(is_mirroring: true)
  get_a_hint_for(edit progress, "B4")
  mark(edit progress, "B4", :gap)
  expect pins_and_gaps(progress) == ("B4", "F4")
  mark(edit progress, "F4", :blank)
  expect pins_and_gaps(progress) == ("B4", "")
}

test "when the switch is turned on, a hint's mark wins from either side" {
  (hinted, image) = each(("B4", "F4"), ("F4", "B4"))
  var progress = in_the_lane()
  get_a_hint_for(edit progress, hinted)
  mark(edit progress, image, each(Mark.blank, Mark.gap))
  progress.set_mirroring(true)
  expect pins_and_gaps(progress) == ("B4 F4", "")
}

test "the switch can't be worked from a frame, or once the creature's game is over" {
  var progress = in_the_lane()
  mark(edit progress, "A1", :pin)
  if each(true, false) {
    progress.open(:frame(7))
  } else {
    progress.play(creature, game => game.concede())
  }

  before = copy progress
  progress.set_mirroring(true)
  expect progress == before
}

// Two rows are enough, and their squares often meet.
type NearSquare = Int where 21 <= it < 35
type Step = click(NearSquare) | hint | switch(Bool)

const pairs = [("A", "G"), ("B", "F"), ("C", "E")]

// The rules of "Mirror my marks" as README.md words them, going by the squares' names.
type Model { marks: Marks = marks.no_marks, gold: List<Square> = [], is_on: Bool = false }

fn Model.put(edit self, square: Square, mark: Mark) {
  if not @gold.has(square) { @marks[square] = mark }
}

fn Model.change(edit self, square: Square, mark: Mark) {
  if @gold.has(square) { return }
  @put(square, mark)
  if @is_on {
    @put(at("{"GFEDCBA"[column_of(square)..][..1]}{square_name(square)[1..]}"), mark)
  }
}

fn Model.turn(edit self, is_on: Bool) {
  @is_on = is_on
  if not is_on { return }
  for row in 1..=7 {
    for columns in pairs {
      (left, right) = (at("{columns.0}{row}"), at("{columns.1}{row}"))
      (on_left, on_right) = (@marks[left], @marks[right])
      if on_left == :blank or @gold.has(right) {
        @put(left, on_right)
      } else {
        @put(right, on_left)
      }
    }
  }
}

test "clicks, hints and the switch, in any order, match a plain model" (steps: List<Step>) {
  var progress = in_the_lane(), model = Model {}
  progress.play(creature, game => game.roll(line(:row, "A4")))
  for step in steps {
    match step {
      :click(square) => {
        next = next_mark(model.marks[square])
        progress.mark(creature, square, next)
        model.change(square, next)
      }
      :hint => {
        hint = progress.play(creature, game => game.take_hint()) catch :nothing_forced { continue }
        model.put(hint.square, :pin)
        model.gold.push(hint.square)
      }
      :switch(is_on) => {
        progress.set_mirroring(is_on)
        model.turn(is_on)
      }
    }

    game = progress.game(creature)
    expect game.marks == model.marks and game.hinted == model.gold and game.balls_left == 31
  }
}
