import test_tabs { BrowserTab, css, open_tab, wait }

import ../helpers { numbers_in, path_of, take_off }
import ../rules/camera { Pixel }
import ../rules/heading { rightward }
import ../rules/outings { Outing }
import ../rules/pose { Pose }
import ../rules/swallow { Swallow }

with test_tabs

// The numbers in a path, which come in pairs.
fn numbers(tab: BrowserTab, selector: Str) -> List<F64> {
  numbers_in(path_of(tab, selector).replace("h0", ""))
}

test "the sweet spots are lit for whoever is next, and dimly for the one after" {
  tab = take_off()
  for (next, afterward) in [(Tourist.marisol, Tourist.odile), (Tourist.odile, Tourist.pip)] {
    for (emphasis, tourist) in [("next", next), ("afterward", afterward)] {
      expect tab.texts(css(".names.{emphasis}")) == [tourist.title]
      expect path_of(tab, ".{emphasis} .patch") == path_of(tab, ".{tourist.name} .patch")
    }

    wait(6s)
  }
}

// The dots of a patch, in meters.
fn dots_of(tab: BrowserTab, patch: Str) -> List<Point> {
  numbers(tab, "{patch} .patch")
    .chunks(2)
    .list()
    .map(pair => spectator.point_at(Pixel { x: pair[0], y: pair[1] }, 0.0))
}

// A dot is painted 8 cm each way.
fn takes_in(spots: [Point], place: Point) -> Bool {
  spots.any(spot => (spot - place).length() < 0.08)
}

fn festival_stars(tourist: Tourist, position: Point) -> Int {
  Outing.evening.plan().photo(tourist, Pose { position }, false).stars()
}

test "when two click together, the place that serves both stands out, and the rest is faded" {
  tab = take_off(outing: "The festival")
  expect tab.texts(css(".names.afterward")) == ["Odile and Kenji"] and tab.count(css(".faded")) == 0
  wait(7s)
  expect tab.texts(css(".names.next")) == ["Odile and Kenji"]
  (for_both, for_kenji) = (Point { y: 1.8 }, Point { x: 1.5, y: 4.0 })
  shared = dots_of(tab, ".shared.next")
  expect tab.count(css(".spots.next")) == 1 and tab.count(css(".spots.faded")) == 2
  expect takes_in(shared, for_both) and not takes_in(shared, for_kenji)
  expect (shared + [for_both]).all(
    spot => festival_stars(:odile, spot) == 3 and festival_stars(:kenji, spot) == 3
  )
  expect takes_in(dots_of(tab, ".kenji.faded"), for_kenji)
  expect festival_stars(:kenji, for_kenji) == 3 and festival_stars(:odile, for_kenji) == 0
  expect tab.count(css(".names ~ .spots, .shared.next ~ .spots.faded")) == 0

  // Marisol and then Odile click alone, and then Kenji is with Marisol.
  wait(3s)
  expect tab.texts(css(".names.next")) == ["Marisol"] and tab.count(css(".faded")) == 0
  wait(8s)
  expect tab.texts(css(".names.next")) == ["Marisol and Kenji"]
  expect dots_of(tab, ".shared.next")
    .all(spot => festival_stars(:marisol, spot) == 3 and festival_stars(:kenji, spot) == 3)
}

test "the sweet spots are drawn where they are, and move with the outing" {
  tab = open_tab("/")

  // Kenji's are between 3.54 and 4.45 m up, which the stage draws at 264 and 186.
  expect numbers(tab, ".kenji .patch").chunks(2).list().all(pair => 186.0 < pair[1] < 264.0)
  tab.click("After the rain")

  // Now they're behind the umbrella, between 1.2 and 2 m up.
  behind = numbers(tab, ".kenji .patch").chunks(2).list()
  expect behind.size > 40 and behind.all(pair => 394.0 < pair[1] < 463.0)
}

test "the reflected line runs from the lens to the water, and on to the bird" {
  tab = take_off()
  expect tab.count(css(".reflected")) == 0 and tab.count(css(".direct")) == 0
  wait(2500ms)

  // Marisol's lens is 0.45 m up and the bird is 2 m up, so the light lands 0.45 / 2.45 of the way.
  [lens_x, lens_y, _, water_y, _, bird_y] = numbers(tab, ".reflected") else panic("no bounce")
  expect (lens_x, lens_y, water_y, bird_y) == (1035.9, 632.9, 657.1, 394.5)
  expect tab.count(css(".marisol .direct")) == 1
}

test "a ring closes on her for the last two seconds" {
  tab = take_off()
  wait(3s)
  expect tab.count(css(".closing")) == 0
  wait(2450ms)
  radius = tab.attribute(css(".marisol .closing"), "r")?.to_float() else panic("no ring")
  expect 28.0 < radius < 38.0
}

fn skims_at(x: F64, y: F64) -> Bool { Swallow(x, y, rightward).is_skimming() }

test "the line over the puddle is just where she starts to skim" {
  tab = take_off()
  [left, right] = numbers(tab, ".skim-line path")
      .chunks(2)
      .list()
      .map(pair => spectator.point_at(Pixel { x: pair[0], y: pair[1] }, 0.0))
    else panic("no line")
  expect left.y.is_near(0.5, 0.001) and right.y == left.y
  for step in -64..=64 {
    x = F64(step) / 10.0
    expect skims_at(x, left.y - 0.01) == (left.x <= x <= right.x) and not skims_at(x, left.y + 0.01)
  }
}

test "the guides can be turned off, and stay off" {
  tab = open_tab("/")
  tab.click("Guides")
  tab.reload()
  expect tab.count(css(".guide, .skim-line")) == 0
  tab.click("Guides")
  expect tab.count(css(".guide")) == 4 and tab.count(css(".skim-line")) == 1
}
