import test_tabs { css, open_tab, wait }

import ../helpers { path_numbers, take_off }
import ../rules/camera { Pixel }
import ../rules/heading { rightward }
import ../rules/swallow { Swallow }

with test_tabs

test "the reflected line runs from the lens to the water, and on to the bird" {
  tab = take_off()
  expect tab.count(css(".reflected")) == 0 and tab.count(css(".direct")) == 0
  wait(2500ms)

  // Marisol's lens is 0.45 m up and the bird is 2 m up, so the light lands 0.45 / 2.45 of the way.
  [lens_x, lens_y, _, water_y, _, bird_y] = path_numbers(tab, ".reflected") else panic("no bounce")
  expect (lens_x, lens_y, water_y, bird_y) == (1035.9, 632.9, 657.1, 394.5)
  expect tab.count(css(".marisol .direct")) == 1
}

test "a ring closes on her for the last two seconds" {
  tab = take_off()
  wait(3s)
  expect tab.count(css(".closing")) == 0
  wait(2450ms)
  radius = tab.attribute(css(".marisol .closing"), "r")?.to_float() else panic("no ring")
  expect 28.0 < radius < 38.0
}

fn skims_at(x: F64, y: F64) -> Bool { Swallow(x, y, rightward).is_skimming() }

test "the line over the puddle is just where she starts to skim" {
  tab = take_off()
  [left, right] = path_numbers(tab, ".skim-line path")
      .chunks(2)
      .list()
      .map(pair => spectator.point_at(Pixel { x: pair[0], y: pair[1] }, 0.0))
    else panic("no line")
  expect left.y.is_near(0.5, 0.001) and right.y == left.y
  for step in -64..=64 {
    x = F64(step) / 10.0
    expect skims_at(x, left.y - 0.01) == (left.x <= x <= right.x) and not skims_at(x, left.y + 0.01)
  }
}

test "the guides can be turned off, and stay off" {
  tab = open_tab("/")
  tab.click("Guides")
  tab.reload()
  expect tab.count(css(".guide, .skim-line")) == 0
  tab.click("Guides")
  expect tab.count(css(".guide")) == 4 and tab.count(css(".skim-line")) == 1
}
