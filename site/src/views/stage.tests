import random
import test_tabs { BrowserTab, css, open_tab, wait }

import ../helpers {
  boxes, coincide, go_back, moved, place_of, take_off, transforms, window_sizes, words_cover_her,
}
import ../rules/outings { Outing }

with test_tabs

test "each outing puts its own props on the stage, and in every viewfinder twice" {
  tab = open_tab("/")
  for (title, props) in [
    ("Balloons", 4), ("After the rain", 2), ("The festival", 1), ("First light", 0),
  ] {
    tab.click(title)
    expect tab.count(css(".action .prop")) == props
    expect tab.count(css(".viewfinder.kenji .prop")) == 2 * props
  }
}

test "the tourists hold their cameras at the heights that their pictures are taken from" {
  tab = open_tab("/")
  heights = ["pip", "odile", "kenji", "marisol"].map(
    name => -place_of(tab, ".person.{name} .held-camera").y
  )
  expect heights == [20.0, 105.0, 75.0, 45.0]
}

test "each tourist's camera is drawn at the place that their pictures are taken from" {
  tab = open_tab("/")
  for tourist in Tourist.all {
    person = ".person.{tourist.name}"
    placing = transforms(tab, [person, "{person} .held-camera"])
    expect coincide(moved(Pixel { x: 0.0, y: 0.0 }, by: placing), spectator.project(tourist.lens()))
  }
}

fn expect_words_can_be_read(tab: BrowserTab) {
  stage = tab.bounding_box(css(".action"))
  words = tab.bounding_boxes(css(".forecast text, .names.next"))
  covers = boxes(tab, ".names.afterward, .award, .person, .viewfinder")
  expect words.size >= 2
  for line in words {
    expect (words + covers).count(other => other.overlaps(line)) == 1
    expect stage.x <= line.x and line.x + line.width <= stage.x + stage.width and stage.y <= line.y
  }
}

test "wherever the ghost is, nothing covers its words or the next click's names" {
  set_time_limit(300s)
  outing = each(Outing.all)
  tab = take_off(outing: outing.title, frame_rate: 10)
  var rng = random.new(7), now = 0
  for click in outing.plan().clicks {
    // The ghost has just come, so she has time to get anywhere near.
    moment = click.tick - 456
    if moment == now { continue }
    wait(Duration.from_ms((moment - now) * 1000 / 240))
    now = moment

    // The pointer goes near her, near the names, and then anywhere.
    (her, names) = (place_of(tab, ".action > .bird"), place_of(tab, ".names.next"))
    for (width, height) in window_sizes {
      tab.resize(width, height)
      for mark in [her, names, names, Pixel { x: 1200.0 * rng.float(), y: 600.0 * rng.float() }] {
        (x, y) = (mark.x + 240.0 * rng.float() - 120.0, mark.y + 240.0 * rng.float() - 120.0)
        tab.point_at(css(".action"), x.clamp(5.0, 1195.0), y.clamp(5.0, 815.0))
        expect_words_can_be_read(tab)
      }
    }
  }
}

test "wherever she's held after a click, no picture's words cover her" {
  set_time_limit(180s)
  tab = take_off(frame_rate: 10)
  var rng = random.new(7)
  wait(5500ms)
  for turn in 0..5 {
    // She circles a pointer that's above where she was pictured, as the words are.
    since_click = Duration.from_ms(300 * turn)
    pictured = place_of(tab, ".action > .bird")
    tab.point_at(css(".action"), pictured.x, max(5.0, pictured.y - 40.0 - 60.0 * rng.float()))
    wait(since_click + 2s)
    go_back(tab)
    for (width, height) in window_sizes {
      tab.resize(width, height)
      expect not words_cover_her(tab)
    }

    tab.click("Go")
    wait(4500ms - since_click)
  }
}
