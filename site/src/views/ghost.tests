import test_tabs { BrowserTab, css, open_tab, wait }

import ../helpers {
  facing, finished, is_within_3_cm, move_pointer, numbers_in, on_stage, path_of, pictured_at,
  place_of, swallow_at, take_off, window_sizes,
}
import ../rules/tourists { Tourist }

with test_tabs

const the_ghost = ".action .bird-outline"

fn has_ghost(tab: BrowserTab) -> Bool { tab.count(css(".foreseen, .bird-outline, .way")) > 0 }
fn says(tab: BrowserTab) -> List<Text> { tab.texts(css(".forecast text")) }
fn stands_out(tab: BrowserTab) -> Bool { tab.count(css(".all-three .glow")) == 1 }

fn expect_path_joins_them(tab: BrowserTab) {
  way = numbers_in(path_of(tab, ".way"))
  (her, ghost) = (place_of(tab, ".action > .bird"), place_of(tab, the_ghost))
  expect way[..2] == [her.x, her.y] and way[way.size - 2..] == [ghost.x, ghost.y]
}

test "the ghost waits where Marisol will catch her, while she loops at the side" {
  set_time_limit(120s)
  tab = take_off(frame_rate: 10)
  wait(3300ms)
  expect not has_ghost(tab)
  wait(300ms)
  var farthest = 0.0
  for _ in 0..19 {
    expect is_within_3_cm(on_stage(tab, the_ghost), 2.37, 3.5)
    expect facing(tab, the_ghost).abs() == 180.0 and says(tab) == ["★★★"] and stands_out(tab)
    expect_path_joins_them(tab)

    // It's on the stage alone, and isn't drawn as she is.
    expect tab.count(css(".bird-outline")) == 1
      and tab.count(css(".foreseen .bird, .foreseen use")) == 0
    farthest = max(farthest, swallow_at(tab).x)
    wait(100ms)
  }

  expect farthest > 6.0
  wait(500ms)
  expect not has_ghost(tab)

  wait(25s)
  expect is_within_3_cm(pictured_at(tab, ".prints li:first-child", :dawn, :marisol), 2.37, 3.5)
  expect facing(tab, ".prints li:first-child .bird").abs() == 180.0
  expect tab.texts(css(".print .stars"))[0] == "★★★" and not has_ghost(tab)
}

test "there's no ghost before the take-off" {
  tab = open_tab("/")
  tab.set_frame_rate(10)
  for _ in 0..12 {
    wait(500ms)
    expect not has_ghost(tab)
  }
}

fn album(tab: BrowserTab) -> List<Text> {
  tab.texts(css(".prints li")) + List.filled_by(
    6,
    i => tab.attribute(css(".prints li:nth-child({i + 1}) .bird"), "transform") else "",
  )
}

test "with the guides off there's never a ghost or a line for skimming, and the album is the same" {
  set_time_limit(120s)
  tab = finished()
  guided = album(tab)
  tab.click("Fly again")
  tab.click("Guides")
  for _ in 0..31 {
    wait(1s)
    expect not has_ghost(tab) and tab.count(css(".skim-line")) == 0
  }

  expect album(tab) == guided and guided.size == 12
}

test "it says Ripples of a skim that's still to come" {
  tab = take_off(outing: "Balloons", frame_rate: 10)
  wait(2700ms)
  expect says(tab).size == 1
  tab.key_down("down")
  wait(300ms)
  expect tab.count(css(".rippled")) == 0 and says(tab) == ["☆☆☆", "Ripples"] and not stands_out(tab)
  wait(1700ms)
  expect tab.texts(css(".award")) == ["☆☆☆ Ripples"] and tab.count(css(".kenji .flash")) == 1
}

test "it stays put while she circles the pointer, and has the stars of each of a pair" {
  set_time_limit(120s)
  tab = take_off(outing: "The festival", frame_rate: 10)
  move_pointer(tab, 0.0, 1.8)
  wait(6700ms)
  (place, angle, said) = (on_stage(tab, the_ghost), facing(tab, the_ghost), says(tab))
  for _ in 0..19 {
    expect (on_stage(tab, the_ghost), facing(tab, the_ghost), says(tab)) == (place, angle, said)
    wait(100ms)
  }

  wait(25s)
  stars = tab.texts(css(".print .stars"))
  expect said == ["Odile {stars[1]}", "Kenji {stars[2]}"]
  for (number, tourist) in [(2, Tourist.odile), (3, Tourist.kenji)] {
    picture = ".prints li:nth-child({number})"
    expect is_within_3_cm(pictured_at(tab, picture, :evening, tourist), place.x, place.y)
    expect facing(tab, "{picture} .bird") == angle
  }
}

test "a pair's ghost doesn't stand out for one of them alone" {
  tab = take_off(outing: "The festival", frame_rate: 10)
  move_pointer(tab, -1.1176, 2.5588)
  wait(7s)
  expect says(tab) == ["Odile ☆☆☆", "Kenji ★★★"] and not stands_out(tab)
}

test "it follows each change of steering before she has moved" {
  tab = take_off(frame_rate: 10)
  wait(4s)
  (her, unsteered) = (swallow_at(tab), on_stage(tab, the_ghost))
  tab.key_down("up")
  expect on_stage(tab, the_ghost).y > 5.0
  tab.key_up("up")
  expect on_stage(tab, the_ghost) == unsteered
  move_pointer(tab, 2.35, 1.35)
  expect on_stage(tab, the_ghost).y < 2.5

  // A pause drops the pointer.
  tab.press("p")
  tab.press("escape")
  expect on_stage(tab, the_ghost) == unsteered and swallow_at(tab) == her
  wait(1600ms)
  expect tab.texts(css(".film .stars")) == ["★★★"]
}

test "a patch's name is drawn over the gold disc" {
  tab = take_off(frame_rate: 10)
  wait(4s)
  expect tab.bounding_box(css(".glow")).overlaps(tab.bounding_box(css(".names.next")))
  expect tab.count(css(".foreseen ~ .names")) == 4 and tab.count(css(".names ~ .foreseen")) == 0
}

test "from under a patch's name, its stars keep clear of the name" {
  set_time_limit(180s)
  tab = take_off(frame_rate: 10)
  (width, height) = each((1366, 768), (390, 800))
  tab.resize(width, height)
  wait(3600ms)
  var under_the_name = 0
  for step in 0..36 {
    // The pointer sweeps the lower half of Marisol's patch, and the air below it.
    move_pointer(tab, 2.12 + 0.35 * F64(step % 6), 3.46 - 0.29 * F64(step / 6))
    (ghost, name) = (tab.bounding_box(css(the_ghost)), tab.bounding_box(css(".names.next")))
    if ghost.y < name.y + name.height { continue }
    if ghost.x < name.x + name.width and name.x < ghost.x + ghost.width { under_the_name += 1 }
    expect not tab.bounding_box(css(".forecast")).overlaps(name)
  }

  expect under_the_name >= 5
}

test "a pair's stars and names can all be read, twenty seconds into a round" {
  set_time_limit(180s)
  tab = take_off(outing: "The festival", frame_rate: 10)
  (width, height) = each(window_sizes)
  tab.resize(width, height)
  move_pointer(tab, 3.0, 4.0)
  wait(18100ms)
  for _ in 0..4 {
    expect is_within_3_cm(on_stage(tab, the_ghost), 2.08, 4.9)
    expect says(tab) == ["Marisol ☆☆☆", "Kenji ★☆☆"]
    expect tab.texts(css(".names.next")) == ["Marisol and Kenji"]
    words = tab.bounding_boxes(css(".forecast text, .names.next"))
    expect words.all(line => words.count(other => other.overlaps(line)) == 1)
    wait(600ms)
  }

  wait(10s)
  expect tab.texts(css(".print .stars"))[5..7] == ["☆☆☆", "★☆☆"]
  for (number, tourist) in [(6, Tourist.marisol), (7, Tourist.kenji)] {
    pictured = pictured_at(tab, ".prints li:nth-child({number})", :evening, tourist)
    expect is_within_3_cm(pictured, 2.08, 4.9)
  }
}
