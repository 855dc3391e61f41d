// The alley's sounds, which are all made on the spot from tones and hiss.
import browser
import icons { Icon }
import random
import storage

import ./cues { Cue, seconds_for }

live is_muted = storage.slot("bowling-is-muted", false)

// A browser allows sound only after a click or a key press, so this is made for the first cue.
var audio: AudioContext? = none

pub fn play(cue: Cue) {
  claim before clatter(_, _, knocks) { cue is :counting(_, count) and knocks == count }

  if @is_muted.value { return }
  if @audio is none and window.supports("AudioContext") { @audio = AudioContext() }
  context = @audio else return
  now = context.current_time
  match cue {
    :rolling(_, _) => hiss(context, now, seconds_for(cue), pitch: 130.0, volume: 0.9)
    :counting(_, count) => clatter(context, now, count)
    :resetting => hiss(context, now, seconds_for(cue), pitch: 600.0, volume: 0.2)
    :raising => hiss(context, now, seconds_for(cue), pitch: 1400.0, volume: 0.08)
    :cheering => for beat, pitch in [523.25, 659.25, 783.99, 1046.5] {
      tone(context, now + 0.11 * F64(beat), 1.1, pitch, volume: 0.14)
    }
  }
}

// There's a knock for each pin. They come after the ball is out, so their timing gives nothing
// away.
fn clatter(context: AudioContext, start: F64, count: Int) {
  claim knock.calls.size == max(count, 0)

  if count == 0 { tone(context, start, 0.25, 110.0, volume: 0.25) }
  for pin in 0..count {
    knock(context, start + 0.065 * F64(pin), 620.0 + F64(pin * 137 % 380))
  }
}

fn knock(context: AudioContext, at: F64, pitch: F64) {
  tone(context, at, 0.12, pitch, volume: 0.22)
  tone(context, at, 0.06, pitch * 2.7, volume: 0.1)
}

fn tone(context: AudioContext, start: F64, seconds: F64, pitch: F64, volume: F64) {
  source = OscillatorNode(context, frequency: pitch, type: :triangle)
  fader = GainNode(context)
  fader.gain.set_value_at_time(volume, start)
  fader.gain.exponential_ramp_to_value_at_time(0.001, start + seconds)
  source.connect(fader)
  fader.connect(context.destination)
  source.start(start)
  source.stop(start + seconds)
}

// Filtered noise that swells and dies away.
fn hiss(context: AudioContext, start: F64, seconds: F64, pitch: F64, volume: F64) {
  sample_rate = 8000.0
  length = (seconds * sample_rate).to_int_clamped(1, 80_000)
  buffer = AudioBuffer(length: length, sample_rate: sample_rate)
  var rng = random.new(1)
  buffer.copy_to_channel(Float32Array(List.filled_by(length, _ => F32(rng.float() * 2.0 - 1.0))), 0)
  source = AudioBufferSourceNode(context, buffer: buffer)
  filter = BiquadFilterNode(context, frequency: pitch, type: :lowpass)
  fader = GainNode(context)
  fader.gain.set_value_at_time(0.0, start)
  fader.gain.linear_ramp_to_value_at_time(volume, start + seconds * 0.3)
  fader.gain.linear_ramp_to_value_at_time(0.0, start + seconds)
  source.connect(filter)
  filter.connect(fader)
  fader.connect(context.destination)
  source.start(start)
}

pub view SoundButton() {
  <button
    class="icon ghost"
    aria-label={if @is_muted.value { "Turn sound on" } else { "Turn sound off" }}
    on.click={@is_muted.set(not @is_muted.value)}
  >
    <Icon name={if @is_muted.value { icons.volume_x } else { icons.volume_2 }}/>
  </button>
}
