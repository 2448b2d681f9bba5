// Where the sounds go. It's a port, so that a test can listen in its place.
import browser

// A note slides from `pitch` to `ends_at` as it dies away. Times are in seconds.
pub data Note { pitch: F64, ends_at: F64, delay: F64, seconds: F64, loudness: F64 }

pub port Speaker {
  wake_up()
  play(note: Note)
}

var audio: AudioContext? = none

// It's silent until it has been woken.
pub data WebAudio {}

pub WebAudio is Speaker {
  fn wake_up(self) {
    if speaker.audio is none and window.supports("AudioContext") { speaker.audio = AudioContext() }
  }

  fn play(self, note: Note) {
    context = speaker.audio else return
    start = context.current_time + note.delay
    end = start + note.seconds
    voice = OscillatorNode(context, type: :triangle)
    voice.frequency.set_value_at_time(note.pitch, start)
    voice.frequency.exponential_ramp_to_value_at_time(note.ends_at, end)
    volume = GainNode(context)
    volume.gain.set_value_at_time(note.loudness, start)
    volume.gain.exponential_ramp_to_value_at_time(0.001, end)
    voice.connect(volume)
    volume.connect(context.destination)
    voice.start(start)
    voice.stop(end)
  }
}
