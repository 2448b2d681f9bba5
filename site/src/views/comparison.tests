import test_tabs { BrowserTab, css, wait }

import ../helpers {
  album_words, circling, expect_fits, expect_shows, finished, is_chosen, is_within_3_cm,
  move_pointer, pictured_at, practice, take_off, transforms,
}

with test_tabs

const original = ".both:first-child .take:nth-of-type(1)"
const retake = ".both:first-child .take:nth-of-type(2)"

// What's written under each picture, from the left.
fn captions(tab: BrowserTab) -> List<Text> { tab.texts(css(".take figcaption > *")) }

fn expect_same_pictures(tab: BrowserTab) {
  for part in [".bird", ".bird > [href='#wings']"] {
    expect transforms(tab, ["{original} {part}"]) == transforms(tab, ["{retake} {part}"])
  }
}

fn go_to_the_end(tab: BrowserTab) {
  tab.click("Go")
  wait(4600ms)
}

test "each try is shown beside the original, and even a better one changes no album or score" {
  set_time_limit(180s)
  tab = finished()
  album = album_words(tab)
  practice(tab, 3)
  tab.click("Go")
  wait(4400ms)
  expect not tab.is_visible(css(".comparison"))
  wait(200ms)
  as_it_was: List<Text> = ["Original ☆☆☆", "No bird", "She was 1.0 s late."]
  expect captions(tab) == as_it_was + ["This try ☆☆☆", "No bird", "She was 1.0 s late."]
  expect_same_pictures(tab)
  expect is_within_3_cm(pictured_at(tab, retake, :dawn, :pip), 1.72, 3.5)
  expect tab.count(css(".album")) == 0 and tab.is_focused("Try again")

  tab.click("Try again")
  expect tab.is_focused("Go")
  tab.click("Go")
  wait(500ms)
  tab.key_down("left")
  wait(4100ms)
  tab.key_up("left")
  expect captions(tab) == as_it_was + ["This try ★★★", "Only in the reflection"]
  expect is_within_3_cm(pictured_at(tab, original, :dawn, :pip), 1.72, 3.5)
  expect pictured_at(tab, retake, :dawn, :pip).x < 0.0

  tab.click("Back to the album")
  expect album_words(tab) == album and tab.texts(css(".score")) == ["★ 7 of 18"]
  expect tab.is_focused("Fly again")
  tab.click("Back to the square")
  expect tab.texts(css(".outing small"))[0] == "★ 7 of 18" and tab.is_focused("Take off")
  tab.reload()
  expect tab.texts(css(".outing small"))[0] == "★ 7 of 18"
}

test "a practice from the last album has one new picture, in that album's light" {
  set_time_limit(180s)
  tab = finished(outing: "Lanterns")
  tab.click("Back to the square")
  tab.click("Balloons")
  tab.click("Last album")
  practice(tab, 5)
  go_to_the_end(tab)
  expect tab.texts(css(".both h2")) == ["Kenji's picture"] and tab.count(css(".game.at-dusk")) == 1
  expect captions(tab)[3..] == ["This try ★★☆", "A glimpse", "She was 0.1 s early."]

  tab.click("Try again")
  tab.click("Go")
  tab.click("Pause")
  tab.click("Back to the square")
  expect is_chosen(tab, "Balloons")
  expect tab.texts(css(".outing small"))[1] == "8 pictures"
}

test "practicing either of a pair gives both new pictures beside their originals" {
  set_time_limit(180s)
  tab = finished(outing: "The festival")
  for picture in [6, 7] {
    practice(tab, picture)
    expect tab.texts(css(".film b")) == ["Marisol", "Kenji"]
    go_to_the_end(tab)
    expect tab.texts(css(".both h2")) == ["Marisol's picture", "Kenji's picture"]
    expect tab.texts(css(".take .stars")) == ["☆☆☆", "☆☆☆", "★☆☆", "★☆☆"]
    tab.press("escape")
  }
}

test "with Down held as in the round, the new picture has the same ripples" {
  set_time_limit(120s)
  tab = take_off(frame_rate: 10)
  tab.key_down("down")
  wait(31s)
  tab.key_up("down")
  practice(tab, 1)
  tab.key_down("down")
  go_to_the_end(tab)
  expect captions(tab) == ["Original ☆☆☆", "Ripples", "This try ☆☆☆", "Ripples"]
  expect_same_pictures(tab)
}

test "with the pointer where it rested in the round, a pair's pictures are the very same" {
  set_time_limit(120s)
  tab = take_off(outing: "The festival", frame_rate: 10)
  move_pointer(tab, 2.0, 3.4)
  wait(31s)
  practice(tab, 3)
  tab.click("Go")
  move_pointer(tab, 2.0, 3.4)
  wait(4600ms)
  for i, photo in circling(:evening, 2.0, 3.4)[1..3] {
    for side in 1..=2 {
      expect_shows(tab, ".both:nth-child({i + 1}) .take:nth-of-type({side})", photo)
    }
  }
}

test "a practice's buttons and pictures show whole, on a phone either way up and on a desktop" {
  set_time_limit(180s)
  (picture, tourists) = each((1, 1), (2, 2))
  tab = take_off(outing: "The festival", frame_rate: 10)
  move_pointer(tab, 0.0, 1.8)
  wait(31s)
  practice(tab, picture)
  expect_fits(tab, ".bar", "button, .total, .film li", 5 + tourists)
  tab.click("Pause")
  expect_fits(tab, "dialog", "button", 4)
  tab.click("Start over")
  go_to_the_end(tab)

  // The pair's captions are as long as they can be.
  if tourists == 2 { expect tab.count(css(".take:nth-of-type(1) .miss")) == 2 }
  expect_fits(tab, ".comparison", "button, .picture, figcaption, h2", 2 + 5 * tourists)
}
