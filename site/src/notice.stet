// The notice, which says what the last move came to, or what a finger's next tap will do.
import ./pointing
import ./seen
import ./session
import ./show
import ./spotlight
import ./words

var remark: Text? = none

live text = if pointing.offered is some(arrow) {
  words.tap_again(arrow.line, session.side)
} else {
  @remark else seen.caption
}

// With no remark, the notice says how the game stands.
pub fn say(take remark: Text?) {
  @remark = remark
  pointing.withdraw_offer()
}

pub view Notice() {
  <div class="notice">
    <div role="status">
      <p>
        if show.is_in_suspense { "…" } else { {@text} }
      </p>
      if seen.final_score is some(final_score) {
        <div class="final-score">{final_score}</div>
      }
    </div>
    if not spotlight.rolls.is_empty() and not show.is_in_suspense and seen.ending is none {
      <button class="small ghost" on.click={spotlight.toggle([])}>
        "Back to rack {seen.rack}"
      </button>
    }
  </div>
}
