import test_tabs { BrowserTab, css, role, wait }

import ../helpers {
  album_words, circling, expect_shows, finished, finished_with_a_dive, is_chosen, is_within_3_cm,
  move_pointer, pictured_at, pictures_taken, pictures_with_a_dive, place_of, take_off,
}

with test_tabs

test "the album opens just after the last click, with one picture for each click" {
  tab = take_off(frame_rate: 10)
  wait(29s)
  expect not tab.is_visible(css(".album"))
  wait(1s)
  expect tab.texts(css(".print .credit b"))
    == ["Marisol", "Odile", "Pip", "Kenji", "Marisol", "Pip"]
  wait(1m)
  expect tab.count(css(".album .picture")) == 6
}

test "the album holds the pictures that were actually taken, and adds up their stars" {
  set_time_limit(120s)
  tab = take_off(frame_rate: 10)
  move_pointer(tab, 2.0, 3.4)
  wait(6s)
  expect tab.texts(css(".award")) == ["★★☆ A glimpse"]
  wait(25s)

  photos = circling(:dawn, 2.0, 3.4)
  expect tab.texts(css(".caption b")) == photos.map(photo => words.verdict(photo))
  for i, photo in photos {
    drawn = place_of(tab, ".prints li:nth-child({i + 1}) .mirrored-bird")
    expected = photo.camera().project(photo.bird.position.mirrored())
    expect drawn.x.is_near(expected.x, 0.1) and drawn.y.is_near(expected.y, 0.1)
  }

  stars: List<Text> = ["★★☆", "★★★", "☆☆☆", "★★☆", "★☆☆", "☆☆☆"]
  expect tab.texts(css(".print .stars")) == stars and tab.texts(css(".film .stars")) == stars
  expect tab.texts(css(".score, .total")) == ["★ 8 of 18", "★ 8 of 18"]
  expect tab.texts(css(".album hgroup p"))
    == ["1 of 6 has her only in the reflection. Open one for a closer look."]
}

test "each print has its own framing, props and water, and her as she was" {
  tab = finished_with_a_dive()
  photos = pictures_with_a_dive()
  expect photos.any(photo => photo.is_rippled) and photos.any(photo => not photo.is_rippled)
  for i, photo in photos { expect_shows(tab, ".prints li:nth-child({i + 1})", photo) }
}

// What each picture says about being early or late, in the album and then in its closer look.
fn expect_misses(tab: BrowserTab, misses: [Text]) {
  expect tab.count(css(".print")) == misses.size
  for i, miss in misses {
    expected: List<Text> = if miss == "" { [] } else { ["She was {miss}."] }
    expect tab.texts(css(".prints li:nth-child({i + 1}) .miss")) == expected
    tab.click("Open picture {i + 1}")
    expect tab.texts(css(".close-up .miss")) == expected
    tab.click("Back to the album")
  }
}

test "a picture that just missed says how early or late she was, with the guides on or off" {
  set_time_limit(120s)
  tab = finished()
  expect tab.texts(css(".print .stars")) == ["★★★", "★★☆", "☆☆☆", "☆☆☆", "★★☆", "☆☆☆"]
  expect_misses(tab, ["", "", "1.0 s late", "", "0.1 s early", ""])

  tab.click("Next: Balloons")
  tab.click("Guides")
  tab.click("Take off")
  wait(32s)
  expect_misses(tab, ["0.6 s late", "0.6 s early", "", "0.2 s early", "", "0.1 s late", "", ""])
}

test "flying again starts with an empty album" {
  tab = finished()
  tab.click("Fly again")
  expect not tab.is_visible(css(".album")) and pictures_taken(tab) == 0
  wait(31s)
  expect tab.count(css(".print")) == 6
}

test "the album leads on to the next outing" {
  tab = finished()
  tab.click("Next: Balloons")
  expect tab.attribute(role(:button, "Balloons"), "aria-pressed") == "true"
  expect tab.is_focused("Take off")
}

test "the last outing has no next, and Escape goes back to the square" {
  tab = finished(outing: "Lanterns")
  expect tab.count(css(".print")) == 12
  expect tab.texts(css(".album footer button")) == ["Back to the square", "Fly again"]
  tab.press("escape")
  expect tab.is_visible("Take off") and not tab.is_visible(css(".album"))
}

test "the last album reopens as it was, until another round is finished" {
  set_time_limit(180s)
  tab = take_off(frame_rate: 10)
  tab.click("Pause")
  tab.click("Back to the square")
  expect not tab.is_visible("Last album")

  tab.click("Take off")
  move_pointer(tab, 2.0, 3.4)
  wait(31s)
  first_seen = album_words(tab)
  tab.press("escape")
  tab.click("Lanterns")
  tab.click("Take off")
  wait(4s)
  expect pictures_taken(tab) == 1 and not tab.is_visible("Last album")
  tab.click("Pause")
  tab.click("Back to the square")

  tab.click("Last album")
  expect album_words(tab) == first_seen and tab.count(css(".game.at-dawn")) == 1
  expect tab.texts(css(".album h2, .score")) == ["First light", "★ 8 of 18"]
  for i, photo in circling(:dawn, 2.0, 3.4) {
    expect_shows(tab, ".prints li:nth-child({i + 1})", photo)
    tab.click("Open picture {i + 1}")
    expect_shows(tab, ".enlargement", photo)
    tab.click("Back to the album")
  }

  tab.press("escape")
  expect is_chosen(tab, "Lanterns") and tab.count(css(".game.at-dusk")) == 1
  expect tab.texts(css(".outing small"))
    == ["★ 8 of 18", "8 pictures", "8 pictures", "10 pictures", "12 pictures"]

  tab.click("Take off")
  wait(40s)
  tab.click("Back to the square")
  tab.click("Last album")
  expect tab.texts(css(".album h2")) == ["Lanterns"] and tab.count(css(".print")) == 12
}

test "a reopened album's buttons are its own outing's" {
  set_time_limit(120s)
  tab = finished()
  tab.press("escape")
  tab.click("Lanterns")
  tab.click("Last album")
  tab.click("Back to the square")
  expect is_chosen(tab, "Lanterns") and tab.is_focused("Last album")

  tab.click("Last album")
  tab.click("Next: Balloons")
  expect is_chosen(tab, "Balloons") and not tab.is_visible(css(".album"))

  tab.click("Last album")
  tab.click("Fly again")
  expect tab.texts(css(".total")) == ["★ 0 of 18"] and not tab.is_visible(css(".album"))
  wait(6s)
  expect pictures_taken(tab) == 1 and tab.count(css(".game.at-dawn")) == 1
}

// Whether the words are on top at the foot of the pictures, and not covered.
fn says_there_is_more(tab: BrowserTab) -> Bool {
  sheet = tab.bounding_box(css(".sheet"))
  tab.point_at(css(".sheet"), sheet.width / 2.0, sheet.height - 10.0)
  tab.count(css(".more:hover")) == 1
}

fn has_more_below(tab: BrowserTab) -> Bool {
  sheet = tab.bounding_box(css(".sheet"))
  tab.bounding_boxes(css(".print, .caption"))
    .any(box => box.y + box.height > sheet.y + sheet.height)
}

test "at 1366 by 768 every album shows whole, and wherever one scrolls it says so" {
  set_time_limit(180s)
  outing = each(Outing.all)
  tab = finished(outing: outing.title)
  tab.resize(1366, 768)
  (sheet, prints) = (tab.bounding_box(css(".sheet")), tab.bounding_boxes(css(".print")))
  expect prints.size == outing.plan().clicks.size and prints.all(print => print.y >= sheet.y)
  expect sheet.y >= 0.0 and sheet.y + sheet.height <= 768.0
  expect not has_more_below(tab) and not says_there_is_more(tab)
  expect not tab.overflows_horizontally(css(".sheet, .credit, .caption"))

  // There's room for each row's captions to take another line.
  expect tab.bounding_box(css(".album")).height <= 768.0 - 24.0 - 2.0 * 17.0

  for (width, height) in [(844, 390), (390, 800), (1024, 600)] {
    tab.resize(width, height)
    if outing == :dusk { expect has_more_below(tab) }
    if has_more_below(tab) { expect says_there_is_more(tab) }
    tab.scroll_by(css(".sheet"), 0.0, 3000.0)
    expect not has_more_below(tab) and not says_there_is_more(tab)
    tab.scroll_by(css(".sheet"), 0.0, -3000.0)
  }
}

// Plays a whole outing with the pointer resting at a place.
fn finished_circling(outing: Outing, x: F64, y: F64) -> BrowserTab {
  tab = take_off(outing: outing.title, frame_rate: 10)
  move_pointer(tab, x, y)
  wait(40s)
  tab
}

fn expect_one_star_at(tab: BrowserTab, outing: Outing, number: Int, x: F64, y: F64) {
  tourist = outing.plan().clicks[number - 1].tourist
  expect is_within_3_cm(pictured_at(tab, ".prints li:nth-child({number})", outing, tourist), x, y)
  expect tab.texts(css(".print .stars"))[number - 1] == "★☆☆"
}

test "a closer look says that most of her was in the sky, when nearly all of her was" {
  set_time_limit(120s)
  tab = finished_circling(:dusk, 2.0, 3.0)
  expect_one_star_at(tab, :dusk, 7, 1.63, 2.98)
  expect tab.texts(css(".score")) == ["★ 10 of 36"]
  tab.click("Open picture 7")
  expect tab.texts(css(".why")) == ["Most of her showed in the sky as well. She was 0.2 s early."]
}

test "the album says how much of her was in the sky, and still shows whole" {
  set_time_limit(120s)
  (pointer_x, number, x, y, portion) = each(
    (-2.0, 2, -2.57, 3.22, "Most"),
    (-2.0, 4, -1.69, 3.37, "A little"),
    (-1.0, 2, -0.83, 3.45, "About half"),
  )

  tab = finished_circling(:dawn, pointer_x, 2.0)
  expect_one_star_at(tab, :dawn, number, x, y)
  expect tab.texts(css(".caption small"))[number - 1]
    == "{portion} of her showed in the sky as well."
  tab.resize(1366, 768)
  expect not has_more_below(tab) and not tab.overflows_horizontally(css(".sheet, .caption"))
}
