// The game's sounds, which are made as they're needed.
import browser

import ./saved

// These rise through a major chord, one note for each star.
const star_notes = [784.0, 988.0, 1175.0]

var audio: AudioContext? = none

// A browser allows sound only after a click or a key press, so call this from one.
pub fn wake_up() {
  if saved.has_sound and @audio is none and window.supports("AudioContext") {
    @audio = AudioContext()
  }
}

pub fn toggle() {
  saved.toggle_sound()
  wake_up()
}

// A camera beeps as it focuses, just before its click.
pub fn beep() { tone(1760.0, seconds: 0.06, loudness: 0.04) }

pub fn shutter(stars: Int) {
  tone(2600.0, ends_at: 200.0, seconds: 0.03)
  tone(1900.0, ends_at: 150.0, delay: 0.07, seconds: 0.04)
  for i, note in star_notes[..stars] { tone(note, delay: 0.16 + 0.09 * F64(i), seconds: 0.6) }
}

pub fn splash() {
  tone(240.0, ends_at: 900.0, seconds: 0.14)
  tone(330.0, ends_at: 1200.0, delay: 0.1, seconds: 0.12, loudness: 0.08)
}

// Plays a note that dies away, and slides to another pitch if it's given one.
fn tone(
  pitch: F64,
  ends_at: F64? = none,
  delay: F64 = 0.0,
  seconds: F64 = 0.1,
  loudness: F64 = 0.14,
) {
  context = @audio else return
  if not saved.has_sound { return }

  start = context.current_time + delay
  voice = OscillatorNode(context, type: :triangle)
  voice.frequency.set_value_at_time(pitch, start)
  voice.frequency.exponential_ramp_to_value_at_time(ends_at else pitch, start + seconds)
  volume = GainNode(context)
  volume.gain.set_value_at_time(loudness, start)
  volume.gain.exponential_ramp_to_value_at_time(0.001, start + seconds)
  voice.connect(volume)
  volume.connect(context.destination)
  voice.start(start)
  voice.stop(start + seconds)
}
