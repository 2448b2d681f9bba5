// Where words go on the stage: the patches' names, the ghost's words and each picture's words.
import random
import test_tabs { BoundingBox, BrowserTab, css, open_tab, wait }

import ../helpers {
  facing, ghost_says, go_back, is_within_3_cm, move_pointer, on_stage, pictured_at, place_of,
  swallow_at, take_off, the_ghost, window_sizes,
}
import ../rules/outings { Outing }
import ../rules/tourists { Tourist }
import ./patches { patches_of, rooms_for_names }

with test_tabs

test "the first screen names each tourist's patch, and no name covers another" {
  set_time_limit(120s)
  tab = open_tab("/")
  for outing in Outing.all {
    tab.click(outing.title)
    expect tab.texts(css(".names.on_show")).sorted() == ["Kenji", "Marisol", "Odile", "Pip"]
    for (width, height) in [(1366, 768), (390, 800)] {
      tab.resize(width, height)
      names = tab.bounding_boxes(css(".names.on_show"))
      expect names.all(name => names.count(other => other.overlaps(name)) == 1)
      for tourist in Tourist.all {
        name = tab.bounding_box(css(".names.on_show .{tourist.name}"))
        expect name.overlaps(tab.bounding_box(css(".spots.on_show.{tourist.name}")))
      }
    }
  }
}

test "a patch's name is drawn over the gold disc" {
  tab = take_off(frame_rate: 10)
  wait(4s)
  expect tab.bounding_box(css(".glow")).overlaps(tab.bounding_box(css(".names.next")))
  expect tab.count(css(".foreseen ~ .names")) == 4 and tab.count(css(".names ~ .foreseen")) == 0
}

type Side = above | below | left

// The side of the ghost that its words are wholly on.
fn side_of_its_words(tab: BrowserTab) -> Side? {
  (ghost, said) = (tab.bounding_box(css(the_ghost)), tab.bounding_box(css(".forecast")))
  if said.y + said.height <= ghost.y { return :above }
  if said.y >= ghost.y + ghost.height { return :below }
  if said.x + said.width <= ghost.x { :left } else { none }
}

test "the ghost's stars go above it, beside it or below it" {
  set_time_limit(120s)
  tab = take_off(frame_rate: 10)
  (width, height) = each((1366, 768), (844, 390))
  tab.resize(width, height)
  wait(4s)
  expect ghost_says(tab) == ["★★★"] and side_of_its_words(tab) == :above
  wait(5s)
  expect ghost_says(tab) == ["★★☆"] and side_of_its_words(tab) == :left
  wait(4500ms)
  expect ghost_says(tab) == ["☆☆☆"] and side_of_its_words(tab) == :below
}

test "from under a patch's name, its stars keep clear of the name" {
  set_time_limit(180s)
  tab = take_off(frame_rate: 10)
  (width, height) = each((1366, 768), (390, 800))
  tab.resize(width, height)
  wait(3600ms)
  var under_the_name = 0
  for step in 0..36 {
    // The pointer sweeps the lower half of Marisol's patch, and the air below it.
    move_pointer(tab, 2.12 + 0.35 * F64(step % 6), 3.46 - 0.29 * F64(step / 6))
    (ghost, name) = (tab.bounding_box(css(the_ghost)), tab.bounding_box(css(".names.next")))
    if ghost.y < name.y + name.height { continue }
    if ghost.x < name.x + name.width and name.x < ghost.x + ghost.width { under_the_name += 1 }
    expect not tab.bounding_box(css(".forecast")).overlaps(name)
  }

  expect under_the_name >= 5
}

test "a pair's stars and names can all be read, twenty seconds into a round" {
  set_time_limit(180s)
  tab = take_off(outing: "The festival", frame_rate: 10)
  (width, height) = each(window_sizes)
  tab.resize(width, height)
  move_pointer(tab, 3.0, 4.0)
  wait(18100ms)
  for _ in 0..4 {
    expect is_within_3_cm(on_stage(tab, the_ghost), 2.08, 4.9)
    expect ghost_says(tab) == ["Marisol ☆☆☆", "Kenji ★☆☆"]
    expect tab.texts(css(".names.next")) == ["Marisol and Kenji"]
    words = tab.bounding_boxes(css(".forecast text, .names.next"))
    expect words.all(line => words.count(other => other.overlaps(line)) == 1)
    wait(600ms)
  }

  wait(10s)
  expect tab.texts(css(".print .stars"))[5..7] == ["☆☆☆", "★☆☆"]
  for (number, tourist) in [(6, Tourist.marisol), (7, Tourist.kenji)] {
    pictured = pictured_at(tab, ".prints li:nth-child({number})", :evening, tourist)
    expect is_within_3_cm(pictured, 2.08, 4.9)
  }
}

// She flies between 80 and 552 down the stage. A pair's words are the widest, and "Ripples" makes
// them the tallest.
test "before every click, there's room for the ghost's words near it, wherever it is" {
  set_time_limit(120s)
  plan = each(Outing.all).plan()
  all_patches = patches_of(plan)
  for click in plan.clicks {
    next = plan.first_to_click_after(click.tick - 1)
    afterward = plan.first_to_click_after(click.tick)
    names = rooms_for_names(all_patches, next) + rooms_for_names(all_patches, afterward)
    stars = next.map(tourist => "{tourist.title} ★★★")
    for (lines, size) in [(stars, 38.0), (stars + ["Ripples"], 32.0)] {
      for x in 50..=1150 by 25 {
        for y in 80..=552 by 4 {
          ghost = Area.around(Pixel { x: F64(x), y: F64(y) }, 34.0)
          room = beside(ghost, lines, size, y % 8 == 0, names)
          expect not (names + [ghost]).any(area => area.overlaps(room))
          expect 0.0 <= room.left and room.right <= 1200.0 and 0.0 <= room.top

          // That's two meters, which a rippled pair's words all but need between two names.
          expect room.distance_to(ghost) < 170.0
        }
      }
    }
  }
}

// Unlike `bounding_boxes`, this allows there to be none.
fn boxes(tab: BrowserTab, selector: Str) -> List<BoundingBox> {
  if tab.count(css(selector)) == 0 { [] } else { tab.bounding_boxes(css(selector)) }
}

fn expect_words_can_be_read(tab: BrowserTab) {
  stage = tab.bounding_box(css(".action"))
  words = tab.bounding_boxes(css(".forecast text, .names.next"))
  covers = boxes(tab, ".names.afterward, .award, .person, .viewfinder")
  expect words.size >= 2
  for line in words {
    expect (words + covers).count(other => other.overlaps(line)) == 1
    expect stage.x <= line.x and line.x + line.width <= stage.x + stage.width and stage.y <= line.y
  }
}

test "wherever the ghost is, nothing covers its words or the next click's names" {
  set_time_limit(300s)
  outing = each(Outing.all)
  tab = take_off(outing: outing.title, frame_rate: 10)
  var rng = random.new(7), now = 0
  for click in outing.plan().clicks {
    // The ghost has just come, so she has time to get anywhere near.
    moment = click.tick - 456
    if moment == now { continue }
    wait(Duration.from_ms((moment - now) * 1000 / 240))
    now = moment

    // The pointer goes near her, near the names, and then anywhere.
    (her, names) = (place_of(tab, ".action > .bird"), place_of(tab, ".names.next"))
    for (width, height) in window_sizes {
      tab.resize(width, height)
      for mark in [her, names, names, Pixel { x: 1200.0 * rng.float(), y: 600.0 * rng.float() }] {
        (x, y) = (mark.x + 240.0 * rng.float() - 120.0, mark.y + 240.0 * rng.float() - 120.0)
        tab.point_at(css(".action"), x.clamp(5.0, 1195.0), y.clamp(5.0, 815.0))
        expect_words_can_be_read(tab)
      }
    }
  }
}

test "a picture's words give way to the next ghost, and come back if the guides are turned off" {
  tab = take_off(outing: "Lanterns", frame_rate: 10)
  wait(24800ms)
  expect tab.texts(css(".award")) == ["★★★ Only in the reflection"]
  wait(600ms)
  expect tab.count(css(".award")) == 0 and tab.count(css(the_ghost)) == 1
  tab.click("Guides")
  expect tab.texts(css(".award")) == ["★★★ Only in the reflection"]
  expect tab.count(css(the_ghost)) == 0
  wait(400ms)
  expect tab.count(css(".award")) == 0
}

test "a pair's pictures get a line each, with the second above the first" {
  set_time_limit(120s)
  tab = take_off(outing: "The festival", frame_rate: 10)
  wait(20500ms)
  expect tab.texts(css(".award")) == ["☆☆☆ No bird", "★☆☆ A feather"]
  [first, second] = boxes(tab, ".award") else panic("there aren't two")
  expect second.y < first.y and not second.overlaps(first)
}

fn words_cover_her(tab: BrowserTab) -> Bool {
  her = tab.bounding_box(css(".action > .bird"))
  boxes(tab, ".award").any(words => words.overlaps(her))
}

test "after going back in Lanterns, the last picture's words don't cover her" {
  tab = take_off(outing: "Lanterns", frame_rate: 10)
  tab.resize(844, 390)
  wait(6500ms)
  go_back(tab)
  expect is_within_3_cm(swallow_at(tab), 5.16, 3.5)
  expect facing(tab, ".action > .bird").abs() == 180.0
  expect tab.texts(css(".film li"))[0].starts_with("Kenji")
  expect tab.texts(css(".film .stars")) == ["☆☆☆"]
  expect not words_cover_her(tab)
}

test "wherever she's held after a click, no picture's words cover her" {
  set_time_limit(180s)
  tab = take_off(frame_rate: 10)
  var rng = random.new(7)
  wait(5500ms)
  for turn in 0..5 {
    // She circles a pointer that's above where she was pictured, as the words are.
    since_click = Duration.from_ms(300 * turn)
    pictured = place_of(tab, ".action > .bird")
    tab.point_at(css(".action"), pictured.x, max(5.0, pictured.y - 40.0 - 60.0 * rng.float()))
    wait(since_click + 2s)
    go_back(tab)
    for (width, height) in window_sizes {
      tab.resize(width, height)
      expect not words_cover_her(tab)
    }

    tab.click("Go")
    wait(4500ms - since_click)
  }
}
