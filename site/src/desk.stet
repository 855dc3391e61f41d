// The panel beside the stage, with the player's supplies and buttons.
import icons { Icon }

import ./session
import ./sheet { Sheet }

pub view Desk() {
  <div class="desk">
    <header>
      <hgroup>
        <h2>"Frame 1"</h2>
        <p>{session.picture.teaser}</p>
      </hgroup>
      <dl class="supplies">
        <div><dt>"Balls"</dt><dd id="balls">{session.game.balls_left}</dd></div>
        <div><dt>"Resets"</dt><dd id="resets">{session.game.resets_left}</dd></div>
      </dl>
    </header>
    <p class="notice" role="status">{session.notice}</p>
    <Moves/>
    <Sheet/>
  </div>
}

view Moves() {
  live can_reset = session.game.resets_left > 0 and not session.game.lane.is_fresh()

  <div class="moves">
    <button disabled={not @can_reset} on.click={session.reset()}>
      <Icon name={icons.rotate_ccw}/>
      "Reset pins"
    </button>
  </div>
}
