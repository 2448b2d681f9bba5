// The game's sounds, which are made as they're needed.
import ./saved
import ./speaker { Note, Speaker }

// These rise through a major chord, one note for each star.
const star_notes = [784.0, 988.0, 1175.0]

// A browser allows sound only after a click or a key press, so call this from one.
pub fn wake_up() {
  if saved.has_sound { Speaker.wake_up() }
}

pub fn toggle() {
  saved.toggle_sound()
  wake_up()
}

// A camera beeps as it focuses, just before its click.
pub fn beep() { tone(1760.0, seconds: 0.06, loudness: 0.04) }

pub fn shutter(stars: Int) {
  tone(2600.0, ends_at: 200.0, seconds: 0.03)
  tone(1900.0, ends_at: 150.0, delay: 0.07, seconds: 0.04)
  for i, note in star_notes[..stars] { tone(note, delay: 0.16 + 0.09 * F64(i), seconds: 0.6) }
}

pub fn splash() {
  tone(240.0, ends_at: 900.0, seconds: 0.14)
  tone(330.0, ends_at: 1200.0, delay: 0.1, seconds: 0.12, loudness: 0.08)
}

// Plays a note that dies away, and slides to another pitch if it's given one.
fn tone(
  pitch: F64,
  ends_at: F64? = none,
  delay: F64 = 0.0,
  seconds: F64 = 0.1,
  loudness: F64 = 0.14,
) {
  claim before Speaker.play(_) { saved.has_sound }

  if not saved.has_sound { return }

  Speaker.play(Note { pitch, ends_at: ends_at else pitch, delay, seconds, loudness })
}
