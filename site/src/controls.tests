import test_tabs { BrowserTab, css, open_blank_tab, open_tab, role, wait }

import ./helpers { swallow_at, take_off }

with test_tabs

test "she flies at the same speed at any frame rate" {
  for rate in [20, 60, 144] {
    tab = take_off(frame_rate: rate)
    wait(2s)
    expect swallow_at(tab).x.is_near(1.2, 0.35) and swallow_at(tab).y.is_near(2.0, 0.01)
    tab.close()
  }
}

test "the arrows and WASD turn her, and she holds her course when they're let go" {
  for (key, climbs) in [("up", true), ("w", true), ("down", false), ("s", false)] {
    tab = take_off(frame_rate: 60)
    tab.key_down(key)
    wait(200ms)
    tab.key_up(key)
    wait(400ms)
    expect if climbs { swallow_at(tab).y > 2.6 } else { swallow_at(tab).y < 1.4 }
    expect swallow_at(tab).x > -4.0
    tab.close()
  }
}

test "left and A turn her back, and right and D turn her again" {
  (left, right) = each(("left", "right"), ("a", "d"))
  tab = take_off()
  wait(1s)
  tab.key_down(left)
  wait(1500ms)
  expect swallow_at(tab).x < -3.0
  tab.key_up(left)
  tab.key_down(right)
  wait(3s)
  expect swallow_at(tab).x > 1.0
}

test "no shortcut of the browser's steers or pauses" {
  modifier = each("ctrl", "meta", "alt")
  tab = take_off()
  tab.key_down(modifier)

  // The clipboard's C, V and X would move the test to Chromium, which is much slower.
  for key in "up down left right a b d e f g h i j k l m n o p q r s t u w y z".words() {
    tab.key_down(key)
    wait(50ms)
    tab.key_up(key)
    expect tab.count(role(:dialog)) == 0 and swallow_at(tab).y.is_near(2.0, 0.01)
  }
}

test "she flies to the pointer, but can't stop there" {
  tab = open_tab("/")
  tab.point_at(role(:img, "The square"), 770.0, 250.0)
  target = Point { x: 2.0, y: 3.7 }

  // It's 7.2 m away, which is over two seconds' flight.
  wait(2100ms)
  var distances = List<F64>()
  for _ in 0..24 {
    wait(50ms)
    distances.push((swallow_at(tab) - target).length())
  }

  arrival = distances.find_where(distance => distance < 0.1) else panic("she never got there")
  expect distances[arrival..].any(distance => distance > 1.0)
}

test "a finger steers her too" {
  tab = open_blank_tab()
  tab.add_touch_screen()
  tab.visit("/")
  tab.click("Take off")
  tab.finger_down(css(".action"), 200.0, 20.0)
  wait(1s)
  expect swallow_at(tab).y > 3.5
}

test "while she warms up she flies by herself, until the player takes over" {
  tab = open_tab("/")
  wait(2s)
  expect swallow_at(tab).y > 2.5
  tab.key_down("down")
  wait(2s)
  expect swallow_at(tab).y < 0.5
}

fn has_ripples(tab: BrowserTab) -> Bool { tab.count(css(".rippled")) > 0 }

test "held against an edge for a whole round, she never ripples the water" {
  set_time_limit(120s)
  keys = each("left", "right", "up right", "")
  tab = take_off(frame_rate: 10)
  for key in keys.words() { tab.key_down(key) }

  // With no keys, the pointer rests at (-7, 3).
  if keys == "" { tab.point_at(css(".action"), 5.0, 309.5) }

  // Ripples last for longer than these waits.
  for _ in 0..15 {
    wait(2s)
    expect not has_ripples(tab)
  }

  expect tab.count(css(".caption b")) == 6 and not tab.texts(css(".caption b")).has("Ripples")
}

test "held down, she skims" {
  tab = take_off()
  tab.key_down("down")
  wait(1s)
  expect has_ripples(tab)
}
