import test_tabs { BrowserTab, css, open_tab, role, wait }

import ./helpers { swallow_at, take_off }

with test_tabs

fn pictures_taken(tab: BrowserTab) -> Int { tab.count(css(".film .stars")) }

test "nobody clicks while she warms up" {
  tab = open_tab("/")
  tab.set_frame_rate(10)
  wait(7s)
  expect tab.count(css(".flash")) == 0 and tab.count(css(".countdown")) == 0
  tab.click("Take off")
  expect tab.texts(css(".countdown")) == ["5.5"]
}

test "the film lists the clicks, and each click fills one frame of it" {
  tab = take_off()
  expect tab.texts(css(".film b")) == ["Marisol", "Odile", "Pip", "Kenji", "Marisol", "Pip"]
  wait(5400ms)
  expect pictures_taken(tab) == 0 and tab.texts(css(".film .next b")) == ["Marisol"]
  wait(300ms)
  expect pictures_taken(tab) == 1 and tab.texts(css(".film .next b")) == ["Odile"]
  expect tab.count(css(".flash")) == 1 and tab.count(css(".marisol .flash")) == 1
}

test "two who click together both count down, and both get a picture" {
  tab = take_off(outing: "The festival")
  wait(6s)
  expect tab.texts(css(".viewfinder.next .owner b")) == ["Odile", "Kenji"]
  expect tab.count(css(".countdown")) == 2
  wait(3s)
  expect pictures_taken(tab) == 3 and tab.count(css(".award")) == 2
}

fn button_top(tab: BrowserTab, name: Str) -> F64 {
  tab.attribute(css(".{name} .shutter .button"), "y")?.to_float() else panic("no shutter")
}

test "only the finger that's about to click tightens, and it lets go afterward" {
  tab = take_off()
  wait(4s)
  expect button_top(tab, "marisol") == 34.0
  wait(1450ms)
  expect button_top(tab, "marisol") > 39.5 and button_top(tab, "odile") == 34.0
  wait(300ms)
  expect button_top(tab, "marisol") == 34.0
}

test "a pause stops the bird and the shutters, and takes nothing away" {
  key = each("p", "escape")
  tab = take_off()
  wait(6s)
  tab.press(key)
  (place, countdown) = (swallow_at(tab), tab.texts(css(".countdown")))
  wait(1m)
  expect tab.is_visible(role(:dialog, "Paused"))
  expect swallow_at(tab) == place and tab.texts(css(".countdown")) == countdown
  tab.click("Keep flying")
  wait(3s)
  expect pictures_taken(tab) == 1
  wait(1500ms)
  expect pictures_taken(tab) == 2
}

test "Ctrl+P is left to the browser" {
  tab = take_off()
  tab.press("ctrl+p")
  expect not tab.is_visible(role(:dialog, "Paused"))
}

test "a key that's held through a pause still steers" {
  tab = take_off()
  tab.key_down("up")
  tab.press("p")
  tab.click("Keep flying")
  wait(1s)
  expect (tab.attribute(css(".action > .bird"), "transform") else "").ends_with("rotate(-90.0)")
}

test "a key that's let go during a pause doesn't stick" {
  tab = take_off()
  tab.key_down("up")
  tab.click("Pause")
  tab.key_up("up")
  tab.press("escape")
  wait(1s)
  expect swallow_at(tab).x > -2.5 and swallow_at(tab).y.is_near(2.0, 0.01)
}

test "leaving the tab pauses the round" {
  tab = take_off()
  tab.hide()
  wait(10s)
  tab.show()
  expect tab.is_visible(role(:dialog, "Paused")) and pictures_taken(tab) == 0
}

test "a stalled frame counts for a tenth of a second, so it can't cost a picture" {
  tab = take_off(frame_rate: 10)
  wait(4s)
  expect tab.texts(css(".countdown")) == ["1.5"]
  tab.set_frame_rate(1)
  wait(10s)
  expect pictures_taken(tab) == 0 and tab.texts(css(".countdown")) == ["0.5"]
}

test "starting over empties the film" {
  tab = take_off()
  wait(6s)
  tab.click("Pause")
  tab.click("Start over")
  expect pictures_taken(tab) == 0 and tab.texts(css(".countdown")) == ["5.5"]
  expect tab.texts(css(".total")) == ["★ 0 of 18"]
}
