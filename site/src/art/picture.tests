import test_tabs { css, wait }

import ../helpers { take_off }

with test_tabs

test "a prop is drawn over the bird, and its reflection over hers" {
  tab = take_off(outing: "The festival")
  expect tab.count(css(".odile .picture .bird ~ .prop")) == 1
  expect tab.count(css(".odile .picture .mirrored-bird ~ .prop")) == 1
}

test "the sign covers just the part of Odile's picture that it's judged to" {
  tab = take_off(outing: "After the rain")
  picture = tab.bounding_box(css(".odile .picture"))
  sign = tab.bounding_box(css(".odile .picture .bird ~ .prop .board"))

  // It's 3 m from her lens, where her frame is 3.3 m tall. The frame's left edge is at x = -2.390
  // there, and its top is at y = 2.385. The sign's corner is at (-2.425, 1.425).
  meter = picture.height / 3.3
  expect ((sign.x - picture.x) / meter).is_near(-0.035, 0.01)
  expect ((sign.y - picture.y) / meter).is_near(0.96, 0.01)
  expect (sign.width / meter).is_near(1.15, 0.01) and (sign.height / meter).is_near(0.75, 0.01)
}

test "the bird that's drawn is turned the way she flies, and as large as she's judged to be" {
  tab = take_off(frame_rate: 60)
  level = tab.bounding_box(css(".action > .bird"))
  meter = tab.bounding_box(css(".action")).width / 1200.0 * 85.0
  expect (level.width / meter).is_near(0.5, 0.015) and (level.height / meter).is_near(0.53, 0.015)

  tab.key_down("up")
  wait(700ms)
  expect (tab.attribute(css(".action > .bird"), "transform") else "").ends_with("rotate(-90.0)")
}

test "her wings are drawn folding as she beats them" {
  tab = take_off(frame_rate: 60)
  wings = css(".odile .picture .bird use:first-child")
  expect tab.attribute(wings, "transform") == "scale(1 1.00)"

  // In level flight she beats 2.6 times a second, so they're narrowest after 0.19 s.
  wait(210ms)
  expect (tab.attribute(wings, "transform") else "").starts_with("scale(1 0.6")
}
