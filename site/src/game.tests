import test_tabs { BrowserTab, css, open_tab, role, wait }

import ./helpers {
  album_words, expect_held_at, facing, finished, is_chosen, is_within_3_cm, leave_the_window,
  move_pointer, numbers_in, on_stage, path_of, pictures_taken, place_of, practice, swallow_at,
  take_off, the_ghost,
}

with test_tabs

test "nobody clicks while she warms up" {
  tab = open_tab("/")
  tab.set_frame_rate(10)
  wait(7s)
  expect tab.count(css(".flash")) == 0 and tab.count(css(".countdown")) == 0
  tab.click("Take off")
  expect tab.texts(css(".countdown")) == ["5.5"]
}

test "the film lists the clicks, and each click fills one frame of it" {
  tab = take_off()
  expect tab.texts(css(".film b")) == ["Marisol", "Odile", "Pip", "Kenji", "Marisol", "Pip"]
  wait(5400ms)
  expect pictures_taken(tab) == 0 and tab.texts(css(".film .next b")) == ["Marisol"]
  wait(300ms)
  expect pictures_taken(tab) == 1 and tab.texts(css(".film .next b")) == ["Odile"]
  expect tab.count(css(".flash")) == 1 and tab.count(css(".marisol .flash")) == 1
}

test "two who click together both count down, and both get a picture" {
  tab = take_off(outing: "The festival")
  wait(6s)
  expect tab.texts(css(".viewfinder.next .owner b")) == ["Odile", "Kenji"]
  expect tab.count(css(".countdown")) == 2
  wait(3s)
  expect pictures_taken(tab) == 3 and tab.count(css(".award")) == 2
}

fn button_top(tab: BrowserTab, name: Str) -> F64 {
  tab.attribute(css(".{name} .shutter .button"), "y")?.to_float() else panic("no shutter")
}

test "only the finger that's about to click tightens, and it lets go afterward" {
  tab = take_off()
  wait(4s)
  expect button_top(tab, "marisol") == 34.0
  wait(1450ms)
  expect button_top(tab, "marisol") > 39.5 and button_top(tab, "odile") == 34.0
  wait(300ms)
  expect button_top(tab, "marisol") == 34.0
}

test "a stalled frame counts for a tenth of a second, so it can't cost a picture" {
  tab = take_off(frame_rate: 10)
  wait(4s)
  expect tab.texts(css(".countdown")) == ["1.5"]
  tab.set_frame_rate(1)
  wait(10s)
  expect pictures_taken(tab) == 0 and tab.texts(css(".countdown")) == ["0.5"]
}

test "a practice is held until Go, and then its click comes as in a round" {
  set_time_limit(120s)
  tab = finished()
  practice(tab, 3)
  expect_held_at(tab, 1.67, 5.0, "3.0", "Practice")
  expect facing(tab, ".action > .bird") == 0.0 and tab.is_focused("Go")

  // Nothing but Go sets her off, and the pointer is ignored until it moves after that.
  move_pointer(tab, -4.7, 0.75)
  leave_the_window(tab)
  expect_held_at(tab, 1.67, 5.0, "3.0", "Practice")
  tab.press_in("Go", "enter")
  wait(2900ms)
  expect tab.texts(css(".film b")) == ["Pip"] and tab.texts(css(".names.next")) == ["Pip"]
  expect is_within_3_cm(on_stage(tab, the_ghost), 1.72, 3.5)
  expect pictures_taken(tab) == 0 and button_top(tab, "pip") > 39.0
  wait(200ms)
  expect tab.texts(css(".award")) == ["☆☆☆ No bird"] and tab.count(css(".pip .flash")) == 1
}

test "a practice's pause can start it over, and one before Go leaves her held" {
  set_time_limit(120s)
  tab = finished()

  // The practice is of the picture that has been leafed to.
  tab.click("Open picture 2")
  tab.press("right")
  tab.click("Practice this shot")
  tab.press("p")
  tab.click("Keep flying")
  expect_held_at(tab, 1.67, 5.0, "3.0", "Practice")

  tab.click("Go")
  wait(1s)
  tab.press("p")
  wait(10s)
  tab.click("Keep flying")
  wait(1s)
  expect tab.texts(css(".countdown")) == ["1.0"]
  wait(1500ms)
  tab.click("Pause")
  tab.click("Start over")
  expect_held_at(tab, 1.67, 5.0, "3.0", "Practice")
  expect tab.is_focused("Go")
}

test "a practice from the last album has that outing and one click, and leaves the choice alone" {
  set_time_limit(180s)
  tab = finished(outing: "Lanterns")
  lanterns = album_words(tab)
  tab.click("Back to the square")
  tab.click("Balloons")
  tab.click("Last album")
  practice(tab, 5)
  expect_held_at(tab, 4.76, 5.0, "3.0", "Practice")
  expect tab.count(css(".game.at-dusk")) == 1 and tab.count(css(".action .post")) == 4

  // In the round, Pip clicked a tenth of a second after this, and Marisol after Kenji.
  expect tab.texts(css(".viewfinder.next .owner b, .names.next, .film b"))
    == ["Kenji", "Kenji", "Kenji"]
  expect tab.count(css(".afterward")) == 0
  tab.click("Go")
  wait(3100ms)
  expect tab.count(css(".flash")) == 1 and tab.count(css(".kenji .flash")) == 1

  tab.click("Pause")
  expect tab.has_text(role(:dialog, "Paused"), "Everyone is in a hurry")
  tab.click("Back to the square")
  expect is_chosen(tab, "Balloons") and tab.count(css(".game.at-morning")) == 1
  tab.click("Last album")
  expect album_words(tab) == lanterns and tab.count(css(".print")) == 12
  tab.press("escape")
  tab.click("Take off")
  expect tab.count(css(".film li")) == 8 and tab.texts(css(".total")) == ["★ 0 of 24"]
  wait(32s)
  expect tab.texts(css(".album h2")) == ["Balloons"] and tab.count(css(".print")) == 8
}

test "a practice begins with the ripples, the rings and her trail as they were" {
  set_time_limit(120s)
  tab = take_off(frame_rate: 10)
  tab.key_down("down")
  wait(2500ms)
  (place, rings) = (swallow_at(tab), tab.count(css(".ring")))
  wait(30s)
  practice(tab, 1)
  expect_held_at(tab, place.x, 0.25, "3.0", "Practice")
  expect tab.count(css(".rippled")) == 5 and tab.count(css(".ring")) == rings and rings > 0
  (trail, her) =
    (numbers_in(path_of(tab, ".trail[stroke-width='2']")), place_of(tab, ".action > .bird"))
  expect trail.size == 60 and trail[58..] == [her.x, her.y]
}

test "after a practice from the last album, the chosen outing takes off with no Go" {
  set_time_limit(120s)
  tab = finished()
  tab.click("Back to the square")
  tab.click("Lanterns")
  tab.click("Last album")
  practice(tab, 1)
  tab.click("Go")
  wait(4600ms)
  expect tab.texts(css(".take .stars")) == ["★★★", "★★★"]

  tab.click("Back to the album")
  expect tab.texts(css(".album h2, .score")) == ["First light", "★ 7 of 18"]
  expect tab.count(css(".game.at-dawn")) == 1
  tab.press("escape")
  expect is_chosen(tab, "Lanterns") and tab.count(css(".game.at-dusk")) == 1

  tab.click("Take off")
  wait(1s)
  expect tab.texts(css(".countdown")) == ["2.9"] and tab.texts(css(".total")) == ["★ 0 of 36"]
}
