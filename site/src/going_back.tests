// "Back two seconds", as the page does it. The rule itself is tested in rules/rewind.tests.
import test_tabs { BrowserTab, css, role, wait }

import ./helpers {
  expect_held_at, facing, finished, ghost_says, go_back, is_within_3_cm, leave_the_window,
  move_pointer, on_stage, path_of, pictured_at, practice, swallow_at, take_off, the_ghost,
  transforms,
}

with test_tabs

test "going back holds her until Go, and the round then ends as it would have, with a best score" {
  set_time_limit(120s)
  tab = take_off(frame_rate: 10)
  has_guides = each(true, false)
  if not has_guides { tab.click("Guides") }
  wait(4500ms)
  expect tab.texts(css(".countdown")) == ["1.0"]
  finger = transforms(tab, [".marisol .finger"])
  go_back(tab)
  expect_held_at(tab, 2.75, 2.0, "3.0", "★ 0 of 18")
  expect facing(tab, ".action > .bird") == 0.0
  expect transforms(tab, [".marisol .finger"]) == transforms(tab, [".pip .finger"])

  tab.click("Go")
  wait(2s)
  expect transforms(tab, [".marisol .finger"]) == finger
  expect tab.count(css(".foreseen")) == if has_guides { 1 } else { 0 }
  wait(26s)
  expect is_within_3_cm(pictured_at(tab, ".prints li:first-child", :dawn, :marisol), 2.37, 3.5)
  expect tab.texts(css(".print .stars")) == ["★★★", "★★☆", "☆☆☆", "☆☆☆", "★★☆", "☆☆☆"]
  tab.click("Back to the square")
  expect tab.texts(css(".outing small"))[0] == "★ 7 of 18"
}

test "a skim that's given up leaves no ripples, and early or late goes by the new flight" {
  set_time_limit(120s)
  tab = take_off(outing: "Balloons", frame_rate: 10)
  wait(2700ms)
  tab.key_down("down")
  wait(1700ms)
  tab.press("p")
  expect tab.count(css(".rippled")) == 5 and tab.count(css(".ring")) > 0
  tab.key_up("down")
  tab.click("Back two seconds")
  expect_held_at(tab, 2.44, 2.0, "2.2", "★ 0 of 24")
  expect tab.count(css(".rippled, .ring")) == 0

  tab.click("Go")
  wait(30s)
  expect tab.count(css(".caption b")) == 8 and tab.texts(css(".caption b"))[0] != "Ripples"
  expect is_within_3_cm(pictured_at(tab, ".prints li:first-child", :morning, :kenji), 4.9, 3.5)
  expect tab.has_text(css(".prints li:first-child"), "She was 0.6 s late.")
}

// How she, her trail and each ring are drawn.
fn marks(tab: BrowserTab) -> List<Text> {
  rings = List.filled_by(tab.count(css(".ring")), i => ".ring:nth-child({i + 1})")
  paths = (rings + [".trail[stroke-width='2']"]).map(selector => path_of(tab, selector))
  paths + [transforms(tab, [".action > .bird", ".action > .bird > [href='#wings']"])]
}

test "the ripples, the rings and her trail come back as they were, in a round and in a practice" {
  set_time_limit(120s)
  tab = take_off(frame_rate: 10)
  tab.key_down("down")
  wait(2500ms)
  earlier = marks(tab)
  wait(2s)
  expect marks(tab) != earlier and earlier.size > 5
  go_back(tab)
  expect_held_at(tab, -3.83, 0.25, "3.0", "★ 0 of 18")
  expect tab.count(css(".rippled")) == 5 and marks(tab) == earlier

  // Most of these marks are older than the practice is.
  tab.click("Go")
  wait(30s)
  practice(tab, 1)
  at_the_start = marks(tab)
  tab.click("Go")
  wait(200ms)
  begun = marks(tab)
  wait(2s)
  go_back(tab)
  expect marks(tab) == begun
  go_back(tab)
  expect marks(tab) == at_the_start and at_the_start.size > 5
}

test "she goes back again and again as far as the take-off, and Start over needs no Go" {
  tab = take_off(frame_rate: 10)
  wait(5s)
  for (x, countdown) in [(4.3, "2.5"), (-1.9, "4.5"), (-5.0, "5.5"), (-5.0, "5.5")] {
    go_back(tab)
    expect_held_at(tab, x, 2.0, countdown, "★ 0 of 18")
  }

  tab.press("p")
  tab.click("Start over")
  wait(1s)
  expect not tab.is_visible("Go") and tab.texts(css(".countdown")) == ["4.5"]
  expect tab.count(css(".film li")) == 6 and is_within_3_cm(swallow_at(tab), -1.9, 2.0)
}

test "the ghost, the picture and its practice go by what was flown after going back" {
  set_time_limit(120s)
  tab = take_off(frame_rate: 10)
  wait(14s)
  go_back(tab)
  expect_held_at(tab, 3.22, 5.0, "2.5", "★ 5 of 18")
  tab.key_down("left")
  tab.click("Go")
  wait(1s)
  ghost = on_stage(tab, the_ghost)
  expect ghost_says(tab) == ["★★★"]
  wait(1600ms)
  tab.key_up("left")
  wait(16s)
  expect tab.texts(css(".print .stars"))[2] == "★★★"
  expect is_within_3_cm(pictured_at(tab, ".prints li:nth-child(3)", :dawn, :pip), ghost.x, ghost.y)

  practice(tab, 3)
  expect_held_at(tab, 1.67, 5.0, "3.0", "Practice")
  tab.click("Go")
  wait(500ms)
  tab.key_down("left")
  wait(4100ms)
  expect tab.texts(css(".take .stars")) == ["★★★", "★★★"]
}

test "a practice goes back as far as its start, and changes no album" {
  set_time_limit(120s)
  tab = finished()
  practice(tab, 3)
  tab.click("Go")
  wait(2500ms)
  go_back(tab)
  expect_held_at(tab, 3.22, 5.0, "2.5", "Practice")
  go_back(tab)
  expect_held_at(tab, 1.67, 5.0, "3.0", "Practice")
  tab.click("Go")
  wait(4600ms)
  expect tab.texts(css(".take .miss")) == ["She was 1.0 s late.", "She was 1.0 s late."]
  expect transforms(tab, [".take:nth-of-type(1) .bird"])
    == transforms(tab, [".take:nth-of-type(2) .bird"])
  tab.click("Back to the album")
  expect tab.texts(css(".score")) == ["★ 7 of 18"]
}

test "it stops at the last click and says so, and that picture is neither lost nor taken again" {
  set_time_limit(120s)
  tab = take_off(frame_rate: 10)
  wait(5400ms)
  tab.press("p")
  expect not tab.has_text(role(:dialog), "going back stops at the last click")
  tab.click("Keep flying")
  wait(1100ms)
  for _ in 0..2 {
    tab.press("p")
    expect tab.has_text(role(:dialog), "going back stops at the last click")
    tab.click("Back two seconds")
    expect_held_at(tab, 2.37, 3.5, "4.5", "★ 3 of 18")
  }

  tab.click("Go")
  wait(25s)
  expect tab.texts(css(".print .stars")) == ["★★★", "★★☆", "☆☆☆", "☆☆☆", "★★☆", "☆☆☆"]
}

test "after going back, only Go sets her off, and it drops the pointer" {
  tab = take_off(frame_rate: 10)
  wait(2500ms)
  go_back(tab)
  move_pointer(tab, -4.7, 5.5)
  leave_the_window(tab)
  tab.press("p")
  tab.click("Keep flying")
  expect_held_at(tab, -3.45, 2.0, "5.0", "★ 0 of 18")

  // Go has the focus even when the Pause button had it.
  tab.click("Pause")
  tab.click("Back two seconds")
  expect_held_at(tab, -5.0, 2.0, "5.5", "★ 0 of 18")
  move_pointer(tab, -4.7, 5.5)
  tab.press("enter")
  wait(1s)
  expect is_within_3_cm(swallow_at(tab), -1.9, 2.0)
  move_pointer(tab, -4.69, 5.5)
  wait(500ms)
  expect swallow_at(tab).y > 2.3
}

test "going back after the last click holds her, and the album waits for Go" {
  tab = take_off(frame_rate: 10)
  wait(29s)
  go_back(tab)
  wait(5s)
  expect is_within_3_cm(swallow_at(tab), -1.35, 4.99)
  expect tab.count(css(".countdown, .award, .album")) == 0

  tab.click("Go")
  expect tab.texts(css(".award")) == ["☆☆☆ No bird"]
  wait(1400ms)
  expect not tab.is_visible(css(".album"))
  wait(200ms)
  expect tab.count(css(".print")) == 6 and tab.texts(css(".score")) == ["★ 7 of 18"]
  expect not tab.is_visible("Your best yet")
}
