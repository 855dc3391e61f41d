// What the player was pointing at doesn't outlast the game.
import test_tabs { BrowserTab, TestColor, css, wait }

import ./helpers { at, line }
import ./player { color, heart, notice, open_upright_phone, point, saved_progress, store, tap }
import ./progress { Progress }

with test_tabs

// The canvas where an aim at row 5 would put its ball, its dotted line and its rings.
fn along_row_5(tab: BrowserTab) -> List<TestColor> {
  var spots: List<TestColor> = [color(tab, "5", right: -0.2, down: 0.1)]
  for step in 0..10 { spots.push(color(tab, "C5", right: 0.1 * F64(step))) }
  spots
}

fn outline_of_c5(tab: BrowserTab) -> TestColor { color(tab, "C5", right: 0.45) }

// A quick press where another button has just been would be dropped as half of a double one.
fn choose(tab: BrowserTab, labels: [Str]) {
  for label in labels {
    wait(1s)
    tab.tap(label)
  }
}

test "an aim that's left at giving up isn't drawn in the house's game, or in practice" {
  set_time_limit(120s)
  tab = open_upright_phone()
  bare = along_row_5(tab)
  tap(tab, "5")
  expect along_row_5(tab) != bare
  choose(tab, ["Give up", "Raise the curtain", "Watch the house", "Next"])
  expect notice(tab).starts_with("Row 1 knocked over 2 pins.") and along_row_5(tab) == bare
  choose(tab, ["Back to my game", "Play it again"])
  expect along_row_5(tab) == bare
}

test "the square that was tapped last isn't outlined in the house's game, and lights no box" {
  set_time_limit(120s)
  tab = open_upright_phone()
  choose(tab, ["Give up", "Raise the curtain", "Play it again"])
  tap(tab, "5 5 {heart}")
  expect outline_of_c5(tab).b > 190 and tab.count(css(".touched")) == 1
  tab.tap("Guess")
  expect tab.count(css(".touched")) == 0
  choose(tab, ["Watch the house"])
  while tab.is_enabled("Next") {
    expect outline_of_c5(tab).b < 190
    tab.tap("Next")
    expect tab.count(css(".touched")) == 0
  }
}

// A practice game in which row 3 has been rolled, and the heart is marked.
fn ready_to_guess() -> Progress {
  var progress = Progress()
  progress.play(:frame(1), game => game.concede())
  progress.start_over(:frame(1))
  progress.play(:frame(1), game => game.roll(line(:row, "A3")))
  for name in heart.words() { progress.play(:frame(1), game => game.mark(at(name), :pin)) }
  progress
}

type Pointing = aim | tapped_square | picked_box | mouse | keys

fn point_at_row_3(tab: BrowserTab, pointing: Pointing) {
  match pointing {
    :aim => tap(tab, "3")
    :tapped_square => tap(tab, "C3 C3 C3")
    :picked_box => tab.tap(css(".count-box"))
    :mouse => point(tab, "C3")
    :keys => tab.press_in(css("#stage"), "up")
  }
}

// All that could show that row 3 is pointed at: the canvas, the boxes that are lit, and what a
// screen reader is told.
fn row_3_shown(tab: BrowserTab) -> (List<TestColor>, Int, List<Text>) {
  (
    [color(tab, "3", right: -0.2, down: 0.1), color(tab, "C3", right: 0.45)],
    tab.count(css(`.touched, .count-box[aria-pressed="true"]`)),
    tab.texts(css("#cursor")),
  )
}

fn shown_from_the_ending_on(tab: BrowserTab) -> List<(List<TestColor>, Int, List<Text>)> {
  var shown = List<(List<TestColor>, Int, List<Text>)>()
  for label in ["Watch the house", "Next", "Next", "Next", "Back to my game", "Play it again"] {
    shown.push(row_3_shown(tab))
    wait(1s)
    tab.click(label)
  }

  shown + [row_3_shown(tab)]
}

type Finish = giving_up | guessing_by_key | in_another_tab

test "however a game ends, what follows looks just as it would after a reload" {
  set_time_limit(240s)
  finish = Finish.all[each(0..Finish.all.size)]
  tab = open_upright_phone()
  for pointing in Pointing.all {
    var progress = ready_to_guess()
    store(tab, progress)
    plain = row_3_shown(tab)
    point_at_row_3(tab, pointing)
    expect row_3_shown(tab) != plain
    match finish {
      :giving_up => choose(tab, ["Give up", "Raise the curtain"])
      :guessing_by_key => tab.press_in(css("#stage"), "g")
      :in_another_tab => {
        progress.play(:frame(1), game => game.concede())
        store(tab, progress)
      }
    }

    ending = saved_progress(tab)
    shown = shown_from_the_ending_on(tab)
    store(tab, ending)
    tab.reload()
    expect (pointing, shown) == (pointing, shown_from_the_ending_on(tab))
  }
}

test "a finger's aim or square is dropped even if the tab never saw the ending" {
  set_time_limit(120s)
  (pointing, is_heard) = (each(Pointing.aim, Pointing.tapped_square), each(true, false))
  tab = open_upright_phone()
  bare = row_3_shown(tab)
  var progress = ready_to_guess()
  store(tab, progress)
  point_at_row_3(tab, pointing)
  progress.play(:frame(1), game => game.concede())
  progress.start_over(:frame(1))
  store(tab, progress, is_heard: is_heard)
  if not is_heard { tab.tap("Hint") }
  expect row_3_shown(tab) == bare
}
