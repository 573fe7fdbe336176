// Each cut plucks a string, and a cracking neck knocks.
import browser
import storage
import ../rules/hair { Clipping }
import ../rules/shave { Outcome }

live muted = storage.slot("muted", false)
pub live is_muted = @muted.value

var audio: AudioContext? = none

pub fn toggle() { @muted.set(not @is_muted) }

// A browser allows sound only once this has been called from a click.
pub fn wake() {
  if @audio is none and window.supports("AudioContext") { @audio = AudioContext() }
}

// A longer lock sounds a lower note, and one that should have been spared is out of tune.
pub fn snip(clipping: Clipping) {
  note = pentatonic(12 - clipping.length / 5000 + clipping.lock % 3)
  pluck(if clipping.role == :braking { note * 0.48 } else { note }, volume: 0.06, seconds: 1.1)
}

pub fn crack() { pluck(62, volume: 0.3, seconds: 0.14) }

pub fn farewell(outcome: Outcome) {
  for beat in 0..8 {
    step = if outcome == :saved { 3 + beat } else { 7 - beat }
    pluck(pentatonic(step), volume: 0.08, seconds: 2.2, delay: 0.13 * F64(beat))
  }
}

const semitones = [0, 2, 4, 7, 9]

// The frequency that's this many steps up the scale from a low G.
fn pentatonic(step: Int) -> F64 {
  196.0 * (F64(step / 5 * 12 + semitones[step % 5]) / 12.0).exp2()
}

expect pentatonic(5) == 392.0 and pentatonic(6).is_near(440, 0.1)

fn pluck(frequency: F64, volume: F64, seconds: F64, delay: F64 = 0.0) {
  context = @audio else return
  if @is_muted { return }

  start = context.current_time + delay
  string = OscillatorNode(context, frequency: frequency, type: :triangle)
  fade = GainNode(context, gain: 0)
  fade.gain.set_value_at_time(0, start)
  fade.gain.linear_ramp_to_value_at_time(volume, start + 0.004)
  fade.gain.exponential_ramp_to_value_at_time(0.0005, start + seconds)
  string.connect(fade)
  fade.connect(context.destination)
  string.start(start)
  string.stop(start + seconds)
}
