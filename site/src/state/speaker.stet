// The way out for all sound. It's a port, so that a test can listen.
import browser

// The frequency is in hertz, and the delay in seconds.
pub data Note { frequency: F64, volume: F64, seconds: F64, delay: F64 }

pub port Speaker {
  wake() keeps
  play(note: Note) keeps
}

var audio: AudioContext? = none

pub data WebAudio {}

pub WebAudio is Speaker {
  fn wake(self) {
    if speaker.audio is none and window.supports("AudioContext") { speaker.audio = AudioContext() }
  }

  fn play(self, note: Note) {
    context = speaker.audio else return
    start = context.current_time + note.delay
    string = OscillatorNode(context, frequency: note.frequency, type: :triangle)
    fade = GainNode(context, gain: 0)
    fade.gain.set_value_at_time(0, start)
    fade.gain.linear_ramp_to_value_at_time(note.volume, start + 0.004)
    fade.gain.exponential_ramp_to_value_at_time(0.0005, start + note.seconds)
    string.connect(fade)
    fade.connect(context.destination)
    string.start(start)
    string.stop(start + note.seconds)
  }
}
