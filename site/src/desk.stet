// The panel beside the stage, with the player's supplies and buttons.
import icons { Icon }
import widgets/dialog

import ./card { card_size }
import ./moves
import ./notice { Notice }
import ./points
import ./seen
import ./session
import ./sheet { Sheet }
import ./watching
import ./words

pub view Desk() {
  <div class="desk">
    <header>
      <hgroup>
        <h2>
          if session.puzzle is :frame(number) { "Frame {number}" } else { "Open lane" }
          if watching.is_on { ", the house's game" } else if session.is_practice { ", practice" }
        </h2>
        <p>{session.puzzle.teaser()}</p>
      </hgroup>
      <dl class="supplies">
        <div><dt>"Balls"</dt><dd>{seen.game.balls_left}</dd></div>
        <div><dt>"Resets"</dt><dd>{seen.game.resets_left}</dd></div>
      </dl>
    </header>
    if session.puzzle is :creature(_) and not watching.is_on { <LaneCard/> }
    <div class="in-play">
      if not session.game.is_over() and not session.is_practice {
        <p class="worth">
          "A win now scores " <b>{words.in_points(points.worth(session.game))}</b> "."
        </p>
      }
      if session.progress.has_mirror_switch() { <MirrorSwitch/> }
    </div>
    <Notice/>
    if watching.replay is some(replay) {
      <Watching step={replay.step} is_at_the_end={replay.is_at_the_end()}/>
    } else if session.game.is_over() {
      <Encore/>
    } else {
      <Moves/>
    }
    <Sheet/>
  </div>
}

view LaneCard() {
  live card = seen.progress.card()

  <ul class="lane-card" aria-label="The open lane's card">
    <li>
      if @card.place == 0 {
        "A new creature starts the card"
      } else {
        "Creature " <b>{@card.place}</b> " of {card_size}"
      }
    </li>
    <li>"Card total " <b>{@card.total}</b></li>
    if @card.best is some(best) { <li>"Best card " <b>{best}</b></li> }
  </ul>
}

view MirrorSwitch() {
  <label class="mirror">
    <input
      type="checkbox"
      role="switch"
      checked={session.progress.is_mirroring}
      on.change={moves.set_mirroring(checked)}
    />
    "Mirror my marks"
  </label>
}

// The second half of a double click would spend another hint, or cut a free roll short.
fn is_first(click: PointerEvent) -> Bool { click.click_count < 2 }

view Moves() {
  live can_reset = session.game.resets_left > 0 and not session.game.lane.is_fresh()
  live hint_cost = if session.is_practice { "" } else { " A win is then a spare." }

  <div class="moves">
    <button
      data-tip="Stands every pin up again. Your counts and marks are kept."
      disabled={not @can_reset}
      on.click={moves.reset()}
    >
      <Icon name={icons.rotate_ccw}/>
      "Reset pins"
    </button>
    <button
      data-tip="Marks a square that your counts force.{@hint_cost}"
      on.click={if is_first(event) { moves.take_hint() }}
    >
      <Icon name={icons.lightbulb}/>"Hint"
    </button>
    <button on.click={ask_to_give_up()}><Icon name={icons.flag}/>"Give up"</button>
    <button
      class="primary"
      data-tip="Offers your marks as the answer. A blank counts as empty."
      disabled={not session.can_guess}
      on.click={if is_first(event) { moves.guess() }}
    >
      <Icon name={icons.theater}/>"Guess"
    </button>
  </div>
}

view Encore() {
  <div class="moves">
    <button on.click={moves.start_over()}>
      <Icon name={icons.repeat}/>"Play it again"
    </button>
    <button on.click={moves.watch(0)}><Icon name={icons.eye}/>"Watch the house"</button>
    if session.puzzle is :frame(_) and session.progress.next_frame() is some(next) {
      <button class="primary" on.click={moves.open(next)}>
        "Next frame"<Icon name={icons.arrow_right}/>
      </button>
    } else if session.progress.unfinished_creature() is not none {
      <button class="primary" on.click={moves.open_lane()}>
        <Icon name={icons.ghost}/>"Back to your creature"
      </button>
    } else {
      <button class="primary" on.click={moves.open_new_creature()}>
        <Icon name={icons.ghost}/>"New creature"
      </button>
    }
  </div>
}

view Watching(step: Int, is_at_the_end: Bool) {
  <div class="moves">
    <button on.click={moves.clear_stage()}>"Back to my game"</button>
    <button disabled={step == 0} on.click={moves.watch(step - 1)}>
      <Icon name={icons.step_back}/>"Previous"
    </button>
    <button class="primary" autofocus disabled={is_at_the_end} on.click={moves.watch(step + 1)}>
      "Next"<Icon name={icons.step_forward}/>
    </button>
  </div>
}

action ask_to_give_up() {
  skip if running

  puzzle = session.puzzle
  is_sure = await dialog.confirm(
    "Give up on this picture?",
    detail: if session.is_practice {
      "The curtain will rise. This is only practice, so it won't be scored."
    } else {
      "The curtain will rise, and the frame will be scored as a miss."
    },
    accept: "Raise the curtain",
    decline: "Keep playing",
  )
  if is_sure { moves.concede(puzzle) }
}
