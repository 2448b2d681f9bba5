import test_tabs { css, open_tab }

import ../helpers { coincide, moved, place_of, transforms }

with test_tabs

test "each outing puts its own props on the stage, and in every viewfinder twice" {
  tab = open_tab("/")
  for (title, props) in [
    ("Balloons", 4), ("After the rain", 2), ("The festival", 1), ("First light", 0),
  ] {
    tab.click(title)
    expect tab.count(css(".action .prop")) == props
    expect tab.count(css(".viewfinder.kenji .prop")) == 2 * props
  }
}

test "the tourists hold their cameras at the heights that their pictures are taken from" {
  tab = open_tab("/")
  heights = ["pip", "odile", "kenji", "marisol"].map(
    name => -place_of(tab, ".person.{name} .held-camera").y
  )
  expect heights == [20.0, 105.0, 75.0, 45.0]
}

test "each tourist's camera is drawn at the place that their pictures are taken from" {
  tab = open_tab("/")
  for tourist in Tourist.all {
    person = ".person.{tourist.name}"
    placing = transforms(tab, [person, "{person} .held-camera"])
    expect coincide(moved(Pixel { x: 0.0, y: 0.0 }, by: placing), spectator.project(tourist.lens()))
  }
}
