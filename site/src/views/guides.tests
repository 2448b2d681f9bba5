import test_tabs { BrowserTab, css, open_tab, wait }

import ../helpers { numbers_in, path_of, take_off }

with test_tabs

// The numbers in a path, which come in pairs.
fn numbers(tab: BrowserTab, selector: Str) -> List<F64> {
  numbers_in(path_of(tab, selector).replace("h0", ""))
}

test "the sweet spots are lit for whoever is next, and dimly for the one after" {
  tab = take_off()
  expect tab.texts(css(".spots.next")) == ["Marisol"] and tab.texts(css(".afterward")) == ["Odile"]
  wait(6s)
  expect tab.texts(css(".spots.next")) == ["Odile"] and tab.texts(css(".afterward")) == ["Pip"]
}

test "the sweet spots are drawn where they are, and move with the outing" {
  tab = open_tab("/")

  // Kenji's are between 3.54 and 4.45 m up, which the stage draws at 264 and 186.
  expect numbers(tab, ".kenji .patch").chunks(2).list().all(pair => 186.0 < pair[1] < 264.0)
  tab.click("After the rain")

  // Now they're behind the umbrella, between 1.2 and 2 m up.
  behind = numbers(tab, ".kenji .patch").chunks(2).list()
  expect behind.size > 40 and behind.all(pair => 394.0 < pair[1] < 463.0)
}

test "the reflected line runs from the lens to the water, and on to the bird" {
  tab = take_off()
  expect tab.count(css(".reflected")) == 0 and tab.count(css(".direct")) == 0
  wait(2500ms)

  // Marisol's lens is 0.45 m up and the bird is 2 m up, so the light lands 0.45 / 2.45 of the way.
  [lens_x, lens_y, _, water_y, _, bird_y] = numbers(tab, ".reflected") else panic("no bounce")
  expect (lens_x, lens_y, water_y, bird_y) == (1035.9, 632.9, 657.1, 394.5)
  expect tab.count(css(".marisol .direct")) == 1
}

test "a ring closes on her for the last two seconds" {
  tab = take_off()
  wait(3s)
  expect tab.count(css(".closing")) == 0
  wait(2450ms)
  radius = tab.attribute(css(".marisol .closing"), "r")?.to_float() else panic("no ring")
  expect 28.0 < radius < 38.0
}

test "the guides can be turned off, and stay off" {
  tab = open_tab("/")
  tab.click("Guides")
  tab.reload()
  expect tab.count(css(".guide")) == 0
  tab.click("Guides")
  expect tab.count(css(".guide")) == 4
}
