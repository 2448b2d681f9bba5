import test_tabs { BrowserTab, becomes_true, css, open_blank_tab, open_tab, role, wait }

import ./helpers {
  finished, is_paused, is_within_3_cm, leave_the_window, move_pointer, put_finger, swallow_at,
  take_off,
}
import ./rules/heading { Heading, rightward }
import ./rules/swallow { Swallow }

with test_tabs

test "she flies at the same speed at any frame rate" {
  for rate in [20, 60, 144] {
    tab = take_off(frame_rate: rate)
    wait(2s)
    expect swallow_at(tab).x.is_near(1.2, 0.35) and swallow_at(tab).y.is_near(2.0, 0.01)
    tab.close()
  }
}

test "the arrows and WASD turn her, and she holds her course when they're let go" {
  for (key, climbs) in [("up", true), ("w", true), ("down", false), ("s", false)] {
    tab = take_off(frame_rate: 60)
    tab.key_down(key)
    wait(200ms)
    tab.key_up(key)
    wait(400ms)
    expect if climbs { swallow_at(tab).y > 2.6 } else { swallow_at(tab).y < 1.4 }
    expect swallow_at(tab).x > -4.0
    tab.close()
  }
}

test "left and A turn her back, and right and D turn her again" {
  (left, right) = each(("left", "right"), ("a", "d"))
  tab = take_off()
  wait(1s)
  tab.key_down(left)
  wait(1500ms)
  expect swallow_at(tab).x < -3.0
  tab.key_up(left)
  tab.key_down(right)
  wait(3s)
  expect swallow_at(tab).x > 1.0
}

test "no shortcut of the browser's steers or pauses" {
  modifier = each("ctrl", "meta", "alt")
  tab = take_off()
  tab.key_down(modifier)

  // The clipboard's C, V and X would move the test to Chromium, which is much slower.
  for key in "up down left right a b d e f g h i j k l m n o p q r s t u w y z".words() {
    tab.key_down(key)
    wait(50ms)
    tab.key_up(key)
    expect tab.count(role(:dialog)) == 0 and swallow_at(tab).y.is_near(2.0, 0.01)
  }
}

test "she flies to the pointer, but can't stop there" {
  tab = open_tab("/")
  expect tab.is_visible(role(:img, "The square"))
  target = Point { x: 2.0, y: 3.7 }
  move_pointer(tab, target.x, target.y)

  // It's 7.2 m away, which is over two seconds' flight.
  wait(2100ms)
  var distances = List<F64>()
  for _ in 0..24 {
    wait(50ms)
    distances.push((swallow_at(tab) - target).length())
  }

  arrival = distances.find_where(distance => distance < 0.1) else panic("she never got there")
  expect distances[arrival..].any(distance => distance > 1.0)
}

test "opposite keys cancel, and the pointer waits until they're let go" {
  tab = take_off(frame_rate: 10)
  for key in ["left", "right"] { tab.key_down(key) }
  move_pointer(tab, 0.0, 5.0)
  wait(1s)
  expect is_within_3_cm(swallow_at(tab), -1.9, 2.0)
  for key in ["left", "right"] { tab.key_up(key) }
  wait(1s)
  expect swallow_at(tab).y > 3.5
}

test "a tap of a key drops the pointer" {
  tab = take_off(frame_rate: 10)
  move_pointer(tab, 0.0, 5.0)
  tab.press("right")
  wait(1s)
  expect is_within_3_cm(swallow_at(tab), -1.9, 2.0)
}

test "a finger steers her too" {
  tab = open_blank_tab()
  tab.add_touch_screen()
  tab.visit("/")
  tab.click("Take off")
  put_finger(tab, -4.7, 6.4)
  wait(1s)
  expect swallow_at(tab).y > 3.5
}

test "while she warms up she flies by herself, until the player takes over" {
  tab = open_tab("/")
  wait(2s)
  expect swallow_at(tab).y > 2.5
  tab.key_down("down")
  wait(2s)
  expect swallow_at(tab).y < 0.5
}

test "she flies by herself again once an outing is chosen, or the window is left" {
  tab = open_tab("/")
  tab.set_frame_rate(10)
  is_choosing = each(true, false)
  move_pointer(tab, -5.0, 1.2)
  wait(3s)
  expect swallow_at(tab).x < -3.0
  if is_choosing { tab.click("Balloons") } else { leave_the_window(tab) }
  wait(3s)
  expect swallow_at(tab).y > 2.5 and swallow_at(tab).x > -3.0
}

table Key | x: F64 | y: F64 {
  up      | 0.0    | 1.0
  s       | 0.0    | -1.0
  left    | -1.0   | 0.0
}

type Step = flip(Key) | next_screen | start_over | go_back | back_to_the_square | leave_the_window
type Steps = List<Step> where it.size <= 10

// No time passes until the end, so that she always sets off from the start.
test "she's steered by just the keys that are down, on whichever screen they moved" (steps: Steps) {
  set_time_limit(120s)
  tab = take_off(frame_rate: 10)
  var down = Set<Key>(), steering = Set<Key>()
  for step in steps {
    match step {
      :flip(key) if down.has(key) => {
        tab.key_up(key.name)
        down.swap_remove(key)
        steering.swap_remove(key)
      }
      :flip(key) => {
        tab.key_down(key.name)
        down.add(key)
        steering.add(key)
      }
      :next_screen => if tab.is_visible("Take off") {
        tab.click("Take off")
      } else {
        tab.press("escape")
      }
      :start_over => if is_paused(tab) { tab.click("Start over") }
      :go_back => if is_paused(tab) { tab.click("Back two seconds") }
      :back_to_the_square => if is_paused(tab) { tab.click("Back to the square") }
      :leave_the_window => {
        leave_the_window(tab)
        steering = Set<Key>()
      }
    }
  }

  for button in ["Take off", "Keep flying", "Go"] {
    if tab.is_visible(button) { tab.click(button) }
  }

  // A frame or two may go by before her clock starts.
  wait(1s)
  var push = Point {}
  for key in steering { push = push + Point { x: key.x, y: key.y } }
  drawn = swallow_at(tab)
  var expected = Swallow(-5.0, 2.0, rightward), nearest = 1.0
  for tick in 1..=240 {
    expected.fly(Heading.along(push.x, push.y))
    if tick >= 190 {
      nearest = min(nearest, (expected.position() - drawn).length())
    }
  }

  expect nearest < 0.01
}

test "a key that's held through a pause still steers" {
  tab = take_off()
  tab.key_down("up")
  tab.press("p")
  tab.click("Keep flying")
  wait(1s)
  expect (tab.attribute(css(".action > .bird"), "transform") else "").ends_with("rotate(-90.0)")
}

test "a key that's let go during a pause doesn't stick" {
  tab = take_off()
  tab.key_down("up")
  tab.click("Pause")
  tab.key_up("up")
  tab.press("escape")
  wait(1s)
  expect swallow_at(tab).x > -2.5 and swallow_at(tab).y.is_near(2.0, 0.01)
}

test "a key that's pressed in the album or a close-up steers her when she flies again" {
  set_time_limit(120s)
  tab = finished()
  is_close_up = each(false, true)
  if is_close_up { tab.click("Open picture 1") }
  tab.key_down("up")
  tab.key_down("left")
  tab.key_up("left")
  if is_close_up { tab.click("Back to the album") }
  tab.click("Fly again")
  wait(1s)
  expect swallow_at(tab).x.is_near(-4.25, 0.02) and swallow_at(tab).y > 3.5
}

test "a key that leafs through the pictures doesn't steer her as well" {
  set_time_limit(120s)
  tab = finished()
  tab.click("Open picture 2")
  tab.key_down("left")
  tab.click("Back to the album")
  tab.click("Fly again")
  wait(1s)
  expect is_within_3_cm(swallow_at(tab), -1.9, 2.0)
}

test "in an album, the arrow keys scroll" {
  set_time_limit(120s)
  tab = finished(outing: "Lanterns")
  tab.resize(844, 390)
  tab.focus("Open picture 1")
  top = tab.bounding_box("Open picture 1").y
  tab.press("down")
  expect becomes_true(2s, () => tab.bounding_box("Open picture 1").y < top - 20.0)
}

test "after a pause or a take-off, the pointer is ignored until it moves" {
  button = each("Keep flying", "Start over")
  tab = take_off()
  move_pointer(tab, -4.7, 5.5)
  tab.press("p")
  tab.press_in(button, "enter")
  wait(500ms)
  expect swallow_at(tab).x > -4.0 and swallow_at(tab).y.is_near(2.0, 0.01)
  move_pointer(tab, -4.69, 5.5)
  wait(500ms)
  expect swallow_at(tab).y > 2.3
}

fn has_ripples(tab: BrowserTab) -> Bool { tab.count(css(".rippled")) > 0 }

test "held against an edge for a whole round, she never ripples the water" {
  set_time_limit(120s)
  keys = each("left", "right", "up right", "")
  tab = take_off(frame_rate: 10)
  for key in keys.words() { tab.key_down(key) }
  if keys == "" { move_pointer(tab, -7.0, 3.0) }

  // Ripples last for longer than these waits.
  for _ in 0..15 {
    wait(2s)
    expect not has_ripples(tab)
  }

  expect tab.count(css(".caption b")) == 6 and not tab.texts(css(".caption b")).has("Ripples")
}

test "held down, she skims" {
  tab = take_off()
  tab.key_down("down")
  wait(1s)
  expect has_ripples(tab)
}
