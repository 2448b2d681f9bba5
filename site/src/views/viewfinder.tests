import test_tabs { css, open_tab, wait }

import ../helpers { place_of, swallow_at, take_off }

with test_tabs

test "each viewfinder says whose it is, and how high it's held" {
  tab = open_tab("/")
  expect tab.texts(css(".viewfinder .owner b")) == ["Pip", "Odile", "Kenji", "Marisol"]
  expect tab.texts(css(".viewfinder .owner span")) == ["20 cm", "105 cm", "75 cm", "45 cm"]
}

test "each viewfinder shows the bird and her reflection from its own lens" {
  tab = open_tab("/")
  wait(1s)
  bird = swallow_at(tab)
  for (name, x, height, distance, span) in [
    ("pip", -3.7, 0.2, 3.9, 1.6), ("odile", -1.5, 1.05, 5.4, 1.58),
  ] {
    // These are slopes from the lens. The tower's tip is drawn at x = 100, and 0.05 under the top.
    (middle, top) = (-x / (distance + 16.0), (9.5 - height) / (distance + 16.0) + 0.05)
    zoom = 300.0 / span
    direct = place_of(tab, ".viewfinder.{name} .bird")
    reflected = place_of(tab, ".viewfinder.{name} .mirrored-bird")
    expect direct.x.is_near(100.0 + zoom * ((bird.x - x) / distance - middle), 0.2)
    expect direct.y.is_near(zoom * (top - (bird.y - height) / distance), 0.2)
    expect reflected.x == direct.x
    expect reflected.y.is_near(zoom * (top + (bird.y + height) / distance), 0.2)
  }
}

test "the verdicts follow her across the square" {
  tab = take_off(frame_rate: 60)
  wait(500ms)
  expect tab.texts(css(".viewfinder .verdict"))
    == ["Seen twice", "Seen twice", "No bird", "No bird"]
  wait(2s)
  expect tab.texts(css(".viewfinder .verdict"))
    == ["No bird", "No bird", "Seen twice", "Seen twice"]
}

test "a viewfinder glows only while its picture would be perfect" {
  tab = take_off(outing: "The festival")
  wait(500ms)
  expect tab.count(css(".perfect")) == 0

  // She's now at (0, 2), where the banner hides her from the two in the middle.
  wait(1100ms)
  expect tab.texts(css(".perfect .owner b")) == ["Odile", "Kenji"]
}
