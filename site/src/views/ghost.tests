import test_tabs { BrowserTab, css, open_tab, wait }

import ../helpers {
  facing, finished, ghost_says, is_within_3_cm, move_pointer, numbers_in, on_stage, path_of,
  pictured_at, place_of, swallow_at, take_off, the_ghost,
}
import ../rules/tourists { Tourist }

with test_tabs

fn has_ghost(tab: BrowserTab) -> Bool { tab.count(css(".foreseen, .bird-outline, .way")) > 0 }
fn stands_out(tab: BrowserTab) -> Bool { tab.count(css(".all-three .glow")) == 1 }

fn expect_path_joins_them(tab: BrowserTab) {
  way = numbers_in(path_of(tab, ".way"))
  (her, ghost) = (place_of(tab, ".action > .bird"), place_of(tab, the_ghost))
  expect way[..2] == [her.x, her.y] and way[way.size - 2..] == [ghost.x, ghost.y]
}

test "the ghost waits where Marisol will catch her, while she loops at the side" {
  set_time_limit(120s)
  tab = take_off(frame_rate: 10)
  wait(3300ms)
  expect not has_ghost(tab)
  wait(300ms)
  var farthest = 0.0
  for _ in 0..19 {
    expect is_within_3_cm(on_stage(tab, the_ghost), 2.37, 3.5)
    expect facing(tab, the_ghost).abs() == 180.0 and ghost_says(tab) == ["★★★"] and stands_out(tab)
    expect_path_joins_them(tab)

    // It's on the stage alone, and isn't drawn as she is.
    expect tab.count(css(".bird-outline")) == 1
      and tab.count(css(".foreseen .bird, .foreseen use")) == 0
    farthest = max(farthest, swallow_at(tab).x)
    wait(100ms)
  }

  expect farthest > 6.0
  wait(500ms)
  expect not has_ghost(tab)

  wait(25s)
  expect is_within_3_cm(pictured_at(tab, ".prints li:first-child", :dawn, :marisol), 2.37, 3.5)
  expect facing(tab, ".prints li:first-child .bird").abs() == 180.0
  expect tab.texts(css(".print .stars"))[0] == "★★★" and not has_ghost(tab)
}

test "there's no ghost before the take-off" {
  tab = open_tab("/")
  tab.set_frame_rate(10)
  for _ in 0..12 {
    wait(500ms)
    expect not has_ghost(tab)
  }
}

fn album(tab: BrowserTab) -> List<Text> {
  tab.texts(css(".prints li")) + List.filled_by(
    6,
    i => tab.attribute(css(".prints li:nth-child({i + 1}) .bird"), "transform") else "",
  )
}

test "with the guides off there's never a ghost or a line for skimming, and the album is the same" {
  set_time_limit(120s)
  tab = finished()
  guided = album(tab)
  tab.click("Fly again")
  tab.click("Guides")
  for _ in 0..31 {
    wait(1s)
    expect not has_ghost(tab) and tab.count(css(".skim-line")) == 0
  }

  expect album(tab) == guided and guided.size == 12
}

test "it says Ripples of a skim that's still to come" {
  tab = take_off(outing: "Balloons", frame_rate: 10)
  wait(2700ms)
  expect ghost_says(tab).size == 1
  tab.key_down("down")
  wait(300ms)
  expect tab.count(css(".rippled")) == 0
    and ghost_says(tab) == ["☆☆☆", "Ripples"]
    and not stands_out(tab)
  wait(1700ms)
  expect tab.texts(css(".award")) == ["☆☆☆ Ripples"] and tab.count(css(".kenji .flash")) == 1
}

test "it stays put while she circles the pointer, and has the stars of each of a pair" {
  set_time_limit(120s)
  tab = take_off(outing: "The festival", frame_rate: 10)
  move_pointer(tab, 0.0, 1.8)
  wait(6700ms)
  (place, angle, said) = (on_stage(tab, the_ghost), facing(tab, the_ghost), ghost_says(tab))
  for _ in 0..19 {
    expect (on_stage(tab, the_ghost), facing(tab, the_ghost), ghost_says(tab))
      == (place, angle, said)
    wait(100ms)
  }

  wait(25s)
  stars = tab.texts(css(".print .stars"))
  expect said == ["Odile {stars[1]}", "Kenji {stars[2]}"]
  for (number, tourist) in [(2, Tourist.odile), (3, Tourist.kenji)] {
    picture = ".prints li:nth-child({number})"
    expect is_within_3_cm(pictured_at(tab, picture, :evening, tourist), place.x, place.y)
    expect facing(tab, "{picture} .bird") == angle
  }
}

test "a pair's ghost doesn't stand out for one of them alone" {
  tab = take_off(outing: "The festival", frame_rate: 10)
  move_pointer(tab, -1.1176, 2.5588)
  wait(7s)
  expect ghost_says(tab) == ["Odile ☆☆☆", "Kenji ★★★"] and not stands_out(tab)
}

test "it follows each change of steering before she has moved" {
  tab = take_off(frame_rate: 10)
  wait(4s)
  (her, unsteered) = (swallow_at(tab), on_stage(tab, the_ghost))
  tab.key_down("up")
  expect on_stage(tab, the_ghost).y > 5.0
  tab.key_up("up")
  expect on_stage(tab, the_ghost) == unsteered
  move_pointer(tab, 2.35, 1.35)
  expect on_stage(tab, the_ghost).y < 2.5

  // A pause drops the pointer.
  tab.press("p")
  tab.press("escape")
  expect on_stage(tab, the_ghost) == unsteered and swallow_at(tab) == her
  wait(1600ms)
  expect tab.texts(css(".film .stars")) == ["★★★"]
}
