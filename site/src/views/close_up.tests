import test_tabs { css, role }

import ../helpers {
  click_outside, expect_fits, expect_shows, finished, finished_with_a_dive, pictures_with_a_dive,
  place_of,
}

with test_tabs

test "a picture opens larger, and Escape closes only that" {
  set_time_limit(120s)
  tab = finished()
  in_album = place_of(tab, ".prints li:nth-child(2) .bird")
  tab.click("Open picture 2")
  expect tab.is_visible(role(:dialog, "Odile's picture"))
  expect place_of(tab, ".enlargement .bird") == in_album
  expect tab.has_text(css(".facts"), "Odile's lens was 1.05 m above the water")

  tab.press("escape")
  expect not tab.is_visible(css(".close-up")) and tab.count(css(".print")) == 6
}

test "a click outside closes it, but doesn't close the album" {
  set_time_limit(120s)
  tab = finished()
  tab.click("Open picture 2")
  for dialog in [".close-up", ".album"] {
    click_outside(tab, dialog)
    expect not tab.is_visible(css(".close-up")) and tab.is_visible(css(".album"))
  }
}

test "the arrow keys leaf through the pictures" {
  set_time_limit(120s)
  tab = finished()
  tab.click("Open picture 2")
  tab.press("right")
  expect tab.has_text(css(".facts"), "Pip's lens was 0.20 m above the water")
}

test "the enlargement and the wider view both show the picture that was opened" {
  set_time_limit(120s)
  tab = finished_with_a_dive()
  photos = pictures_with_a_dive()

  // The second is a close one of calm water, and the fourth is a wide one of ripples.
  expect not photos[1].is_rippled and photos[3].is_rippled
  for number in [2, 4] {
    tab.click("Open picture {number}")
    expect_shows(tab, ".enlargement", photos[number - 1])
    expect_shows(tab, ".wider", photos[number - 1])
    tab.press("escape")
  }
}

test "the wider view rings the bird and her reflection" {
  set_time_limit(120s)
  tab = finished()
  tab.click("Open picture 1")
  for (mark, drawing) in [(".of-bird", ".bird"), (".of-reflection", ".mirrored-bird")] {
    place = place_of(tab, ".wider {drawing}")
    for (name, expected) in [("cx", place.x), ("cy", place.y)] {
      drawn = tab.attribute(css(mark), name)?.to_float() else panic("{mark} has no {name}")
      expect drawn.is_near(expected, 0.1)
    }
  }
}

test "the wider view grows to take in a bird that's far from the frame" {
  expect view_box(Pixel { x: 100.0, y: 50.0 }, Pixel { x: 100.0, y: 250.0 }) == "-100 -50 400 400"
  expect view_box(Pixel { x: 600.0, y: -40.0 }, Pixel { x: 600.0, y: 340.0 }) == "-50 -200 700 700"
}

test "every closer look shows whole, with its buttons, on a phone either way up and on a desktop" {
  set_time_limit(180s)
  tab = finished()
  for picture in 1..=6 {
    tab.click("Open picture {picture}")
    expect_fits(tab, ".close-up", "button, .picture, .wider, h2, p", 10)
    tab.press("escape")
  }
}
