import test_tabs { BrowserTab, css, open_tab, wait }

import ../helpers { path_numbers, path_of, take_off }
import ../rules/outings { Outing }
import ../rules/pose { Pose }

with test_tabs

test "the sweet spots are lit for whoever is next, and dimly for the one after" {
  tab = take_off()
  for (next, afterward) in [(Tourist.marisol, Tourist.odile), (Tourist.odile, Tourist.pip)] {
    for (emphasis, tourist) in [("next", next), ("afterward", afterward)] {
      expect tab.texts(css(".names.{emphasis}")) == [tourist.title]
      expect path_of(tab, ".{emphasis} .patch") == path_of(tab, ".{tourist.name} .patch")
    }

    wait(6s)
  }
}

// The dots of a patch, in meters.
fn dots_of(tab: BrowserTab, patch: Str) -> List<Point> {
  path_numbers(tab, "{patch} .patch")
    .chunks(2)
    .list()
    .map(pair => spectator.point_at(Pixel { x: pair[0], y: pair[1] }, 0.0))
}

// A dot is painted 8 cm each way.
fn takes_in(spots: [Point], place: Point) -> Bool {
  spots.any(spot => (spot - place).length() < 0.08)
}

fn festival_stars(tourist: Tourist, position: Point) -> Int {
  Outing.evening.plan().photo(tourist, Pose { position }, false).stars()
}

test "when two click together, the place that serves both stands out, and the rest is faded" {
  tab = take_off(outing: "The festival")
  expect tab.texts(css(".names.afterward")) == ["Odile and Kenji"] and tab.count(css(".faded")) == 0
  wait(7s)
  expect tab.texts(css(".names.next")) == ["Odile and Kenji"]
  (for_both, for_kenji) = (Point { y: 1.8 }, Point { x: 1.5, y: 4.0 })
  shared = dots_of(tab, ".shared.next")
  expect tab.count(css(".spots.next")) == 1 and tab.count(css(".spots.faded")) == 2
  expect takes_in(shared, for_both) and not takes_in(shared, for_kenji)
  expect (shared + [for_both]).all(
    spot => festival_stars(:odile, spot) == 3 and festival_stars(:kenji, spot) == 3
  )
  expect takes_in(dots_of(tab, ".kenji.faded"), for_kenji)
  expect festival_stars(:kenji, for_kenji) == 3 and festival_stars(:odile, for_kenji) == 0
  expect tab.count(css(".names ~ .spots, .shared.next ~ .spots.faded")) == 0

  // Marisol and then Odile click alone, and then Kenji is with Marisol.
  wait(3s)
  expect tab.texts(css(".names.next")) == ["Marisol"] and tab.count(css(".faded")) == 0
  wait(8s)
  expect tab.texts(css(".names.next")) == ["Marisol and Kenji"]
  expect dots_of(tab, ".shared.next")
    .all(spot => festival_stars(:marisol, spot) == 3 and festival_stars(:kenji, spot) == 3)
}

test "the sweet spots are drawn where they are, and move with the outing" {
  tab = open_tab("/")

  // Kenji's are between 3.54 and 4.45 m up, which the stage draws at 264 and 186.
  expect path_numbers(tab, ".kenji .patch").chunks(2).list().all(pair => 186.0 < pair[1] < 264.0)
  tab.click("After the rain")

  // Now they're behind the umbrella, between 1.2 and 2 m up.
  behind = path_numbers(tab, ".kenji .patch").chunks(2).list()
  expect behind.size > 40 and behind.all(pair => 394.0 < pair[1] < 463.0)
}
