import test_tabs { BrowserTab, open_tab, wait }

import ./helpers { go_back, practice }
import ./rules/outings { Outing }
import ./rules/swallow { ticks_a_second }

// The port's record of its calls is all that these tests need.
type Listener {}

Listener is Speaker {
  fn wake_up(self) {}
  fn play(self, _note: Note) {}
}

with test_tabs, Speaker = Listener {}

fn take_off_with_sound(outing: Outing) -> BrowserTab {
  tab = open_tab("/")
  tab.set_frame_rate(20)
  tab.click(outing.title)
  tab.click("Take off")
  expect Speaker.wake_up.calls.size == 1
  tab
}

// A note, and when it was played, in seconds from the start of the listening.
data Heard { pitch: F64, at: F64 }

fn listen(seconds: Int) -> List<Heard> {
  earlier = Speaker.play.calls.size
  var heard = List<Heard>()
  for frame in 1..=20 * seconds {
    wait(50ms)
    for call in Speaker.play.calls[earlier + heard.size..] {
      heard.push(Heard { pitch: call.args.note.pitch, at: F64(frame) / 20.0 })
    }
  }

  heard
}

const beep_pitch = 1760.0
const shutter_pitch = 2600.0

// A note may come with the frame after its own.
fn expect_at(heard: [Heard], pitch: F64, times: [F64]) {
  notes = heard.filter(note => note.pitch == pitch)
  expect notes.size == times.size
  for i, note in notes { expect -0.001 < note.at - times[i] < 0.051 }
}

test "two beeps lead up to the first click, and once the sound is off nothing more is played" {
  tab = take_off_with_sound(:dawn)
  heard = listen(7)
  expect heard[..3].map(note => note.pitch) == [beep_pitch, beep_pitch, shutter_pitch]
  expect_at(heard, beep_pitch, [4.5, 5.0])
  expect_at(heard, shutter_pitch, [5.5])

  // The dive would make a splash too.
  tab.click("Sound")
  expect listen(12).is_empty()
  tab.key_down("down")
  expect listen(12).is_empty() and tab.is_visible("Fly again") and tab.is_visible("Ripples")
}

test "the beeps come a second and half a second before every click, and once for a pair" {
  set_time_limit(120s)
  outing = each(Outing.evening, Outing.dusk)
  clicks = outing.plan().clicks.map(click => F64(click.tick) / F64(ticks_a_second))
  var warnings = List<F64>()
  for at in clicks {
    if not warnings.has(at - 1.0) { warnings.extend([at - 1.0, at - 0.5]) }
  }

  _ = take_off_with_sound(outing)
  heard = listen(38)
  expect_at(heard, beep_pitch, warnings)
  expect_at(heard, shutter_pitch, clicks)
}

test "a round that begins in silence can have its sound turned on" {
  tab = open_tab("/")
  tab.set_frame_rate(20)
  tab.click("Sound")
  tab.click("Take off")
  expect listen(6).is_empty()
  tab.click("Sound")
  expect Speaker.wake_up.calls.size == 1
  expect_at(listen(4), beep_pitch, [3.0, 3.5])
}

test "a practice is silent until Go, and then has its two beeps and its click" {
  set_time_limit(120s)
  tab = take_off_with_sound(:dawn)
  wait(31s)
  practice(tab, 3)
  expect listen(5).is_empty()
  tab.click("Go")
  heard = listen(8)
  expect_at(heard, beep_pitch, [2.0, 2.5])
  expect_at(heard, shutter_pitch, [3.0])
}

test "after going back it's silent until Go, and then the beeps follow the countdown" {
  tab = take_off_with_sound(:dawn)
  wait(4500ms)
  go_back(tab)
  expect listen(5).is_empty()
  tab.click("Go")
  heard = listen(4)
  expect_at(heard, beep_pitch, [2.0, 2.5])
  expect_at(heard, shutter_pitch, [3.0])
}
