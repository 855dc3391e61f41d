// Plays cues, and keeps what they haven't reached yet out of sight.
import ./cues { Cue, seconds_for }
import ./sound

// The first cue is the one that's playing, and progress runs from 0 to 1 through it.
var pending: List<Cue> = []
pub var progress = 0.0

pub live cue: Cue? = @pending.first()
pub live unseen_rolls = @pending.count(cue => cue is :rolling(_, :paid | :free))
pub live unseen_resets = @pending.count(cue => cue is :resetting)
pub live is_in_suspense = @pending.any(cue => cue.is_suspenseful())

// A new move cuts the last one's cues short, so nobody has to wait for a ball.
pub action perform(cues: List<Cue>) {
  restart if running

  is_still = Window.matches_media("(prefers-reduced-motion: reduce)")
  if is_still and cues.last() is some(finale) { sound.play(finale) }
  @pending = if is_still { [] } else { cues }
  while @pending.first() is some(next) {
    sound.play(next)
    await play(seconds_for(next))
    _ = @pending.remove(0)
  }
}

fn play(seconds: F64) {
  @progress = 0.0
  start = await Window.next_frame()
  while @progress < 1.0 {
    now = await Window.next_frame()
    @progress = min((now - start) / 1000.0 / seconds, 1.0)
  }
}
