import test_tabs { BrowserTab, css, open_tab, wait }

import ./helpers { pictures_taken, practice, take_off }

with test_tabs

fn scores(tab: BrowserTab) -> List<Text> { tab.texts(css(".outing small")) }

// Held down, she skims the puddle from start to finish.
fn fly_badly(tab: BrowserTab) {
  tab.key_down("down")
  wait(31s)
  tab.key_up("down")
}

// She climbs to about 3.2 m, and then crosses the square and back at about that height.
fn fly_better(tab: BrowserTab) {
  tab.key_down("up")
  wait(700ms)
  tab.key_up("up")
  for key in ["right", "left"] {
    tab.key_down(key)
    wait(if key == "right" { 3800ms } else { 1500ms })
    tab.key_up(key)
  }

  fly_badly(tab)
}

test "the best score for each outing is kept, and a worse one doesn't replace it" {
  set_time_limit(120s)
  tab = take_off(frame_rate: 10)
  fly_badly(tab)
  expect tab.texts(css(".score")) == ["★ 0 of 18"] and not tab.is_visible("Your best yet")

  // To equal the best isn't to beat it.
  tab.click("Fly again")
  fly_badly(tab)
  expect tab.texts(css(".score")) == ["★ 0 of 18"] and not tab.is_visible("Your best yet")

  tab.click("Fly again")
  fly_better(tab)
  better = tab.texts(css(".score"))
  expect better != ["★ 0 of 18"] and tab.is_visible("Your best yet")

  // It's still the best when it's reopened.
  tab.press("escape")
  tab.click("Last album")
  expect tab.texts(css(".score")) == better and tab.is_visible("Your best yet")

  // And after a practice that goes badly.
  practice(tab, 1)
  tab.click("Go")
  fly_badly(tab)
  tab.click("Back to the album")
  expect tab.texts(css(".score")) == better and tab.is_visible("Your best yet")

  tab.click("Fly again")
  fly_badly(tab)
  expect not tab.is_visible("Your best yet") and tab.count(css(".print")) == 6
  tab.reload()
  expect scores(tab) == better + ["8 pictures", "8 pictures", "10 pictures", "12 pictures"]
}

test "two tabs that are played at once each keep a score, under their own outing" {
  set_time_limit(120s)
  dawn = take_off(frame_rate: 10)
  noon = take_off(outing: "After the rain", frame_rate: 10)
  noon.key_down("down")
  fly_better(dawn)
  better = dawn.texts(css(".score"))
  expect better != ["★ 0 of 18"] and noon.texts(css(".score")) == ["★ 0 of 24"]
  dawn.reload()
  expect scores(dawn) == better + ["8 pictures", "★ 0 of 24", "10 pictures", "12 pictures"]
}

test "a round that's abandoned leaves no score" {
  tab = take_off()
  wait(6s)
  tab.click("Pause")
  tab.click("Back to the square")
  expect scores(tab)[0] == "6 pictures"
}

test "a memory that can't be read is like none" {
  tab = open_tab("/")
  tab.store(:local, "only-in-the-reflection", "\{\"best\": 7")
  tab.reload()
  expect scores(tab)[0] == "6 pictures" and tab.count(css(".guide")) == 4
}

test "the sound can be turned on and off in the middle of a round, and stays off" {
  tab = take_off(frame_rate: 10)
  tab.click("Sound")
  wait(6s)
  expect pictures_taken(tab) == 1 and tab.attribute("Sound", "aria-pressed") == "true"
  tab.click("Sound")
  tab.reload()
  expect tab.attribute("Sound", "aria-pressed") == "false"
  expect tab.attribute("Guides", "aria-pressed") == "true"
}
