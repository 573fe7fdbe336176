// Each cut plucks a string, and a cracking neck knocks.
import storage
import ../rules/hair { Clipping }
import ../rules/neck { Damage }
import ../rules/shave { Outcome, Shave }
import ./speaker { Note, Speaker }

live muted = storage.slot("muted", false)
pub live is_muted = @muted.value

pub fn toggle() { @muted.set(not @is_muted) }

// A browser allows sound only once the speaker has been woken by a click. Every shave, lesson and
// replay is begun by one, even if it comes from a key or a finger.
task wake_speaker {
  loop {
    await Window.wait_for(["click"])
    Speaker.wake()
  }
}

// Sounds the tick that has just run, before which the shave had this many cuts and this damage.
pub fn play_tick(shave: Shave, cuts: Int, damage: Damage) {
  for clipping in shave.hair.tail[cuts..] { snip(clipping) }
  if neck.percent_sound(shave.damage) < neck.percent_sound(damage) { crack() }
  if shave.outcome() is some(outcome) { farewell(outcome) }
}

// A longer lock sounds a lower note, and one that should have been spared is out of tune.
fn snip(clipping: Clipping) {
  note = pentatonic(12 - clipping.length / 5000 + clipping.lock % 3)
  pluck(if clipping.role == :braking { note * 0.48 } else { note }, volume: 0.06, seconds: 1.1)
}

fn crack() { pluck(62, volume: 0.3, seconds: 0.14) }

fn farewell(outcome: Outcome) {
  for beat in 0..8 {
    step = if outcome == :saved { 3 + beat } else { 7 - beat }
    pluck(pentatonic(step), volume: 0.08, seconds: 2.2, delay: 0.13 * F64(beat))
  }
}

const semitones = [0, 2, 4, 7, 9]

// The frequency that's this many steps up the scale from a low G.
fn pentatonic(step: Int) -> F64 {
  196.0 * (F64(step / 5 * 12 + semitones[step % 5]) / 12.0).exp2()
}

expect pentatonic(5) == 392.0 and pentatonic(6).is_near(440, 0.1)

fn pluck(frequency: F64, volume: F64, seconds: F64, delay: F64 = 0.0) {
  if not @is_muted { Speaker.play(Note { frequency, volume, seconds, delay }) }
}
