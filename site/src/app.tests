import test_tabs { BrowserTab, css, open_tab, wait }

import ./helpers { finished, is_paused, practice, take_off }

with test_tabs

test "the first screen says what to do, and Enter takes off" {
  tab = open_tab("/")
  expect tab.texts(css("h1")) == ["Only in the Reflection"]
  expect tab.has_text(css(".welcome"), "Her ghost shows where she'll be")
  tab.click("Sound")
  tab.click("After the rain")
  expect tab.has_text(css(".advice"), "Odile and Kenji have zoomed in")
  tab.reload()
  tab.press("enter")
  expect tab.is_visible("Pause") and not tab.is_visible(css("h1"))
}

test "Enter, with nothing else touched, ends in the album that the README promises" {
  set_time_limit(120s)
  tab = open_tab("/")
  tab.set_frame_rate(10)
  tab.press("enter")
  wait(30s)
  expect tab.texts(css(".album h2, .score")) == ["First light", "★ 7 of 18"]
}

type Screen =
  | square
  | round
  | pause
  | album
  | close_up
  | held
  | held_pause
  | practice
  | practice_pause
  | comparison

fn open_at(screen: Screen) -> BrowserTab {
  tab = match screen {
    :square => open_tab("/")
    :round | :pause => take_off()
    else => finished()
  }

  if screen is :held | :held_pause | :practice | :practice_pause | :comparison { practice(tab, 1) }
  if screen is :practice | :practice_pause | :comparison { tab.click("Go") }
  if screen == :comparison { wait(5s) }
  if screen is :pause | :held_pause | :practice_pause { tab.click("Pause") }
  if screen == :close_up { tab.click("Open picture 1") }
  expect screen_of(tab) == screen
  tab
}

fn screen_of(tab: BrowserTab) -> Screen {
  if tab.is_visible(css(".close-up")) { return :close_up }
  if tab.is_visible(css(".album")) { return :album }
  if tab.is_visible(css(".comparison")) { return :comparison }
  is_practice = tab.texts(css(".total")) == ["Practice"]
  is_held = tab.count(css(".start", text: "Go")) == 1
  if is_paused(tab) {
    return if is_held { :held_pause } else if is_practice { :practice_pause } else { :pause }
  }

  if is_practice {
    return if is_held { :held } else { :practice }
  }

  if tab.is_visible("Take off") { :square } else { :round }
}

table after_escape(screen: Screen) -> Screen {
  :square or :album        => :square
  :round                   => :pause
  :pause                   => :round
  :close_up or :comparison => :album
  :held                    => :held_pause
  :held_pause              => :held
  :practice                => :practice_pause
  :practice_pause          => :practice
}

test "on every screen, each press of Escape takes one step, however long it's held" {
  set_time_limit(180s)
  var screen = each(Screen.all)
  tab = open_at(screen)
  for _ in 0..2 {
    screen = after_escape(screen)
    tab.key_down("escape")
    for _ in 0..3 {
      expect screen_of(tab) == screen
      tab.key_repeat("escape")
    }

    tab.key_up("escape")
    expect screen_of(tab) == screen
  }
}

test "everything fits a phone either way up, a tablet and a desktop" {
  set_time_limit(120s)
  tab = open_tab("/")
  tab.set_frame_rate(10)
  tab.click("Lanterns")
  for is_flying in [false, true] {
    if is_flying { tab.click("Take off") }
    for (width, height) in [(360, 640), (844, 390), (820, 1180), (1920, 1000)] {
      tab.resize(width, height)
      expect not tab.overflows_horizontally(css("html"))
      expect tab.bounding_box(css(".action")).width > 330.0
      for box in tab.bounding_boxes(css(".viewfinder, .bar button, .film li")) {
        expect box.x >= 0.0 and box.x + box.width <= F64(width)
        expect box.y >= 0.0 and box.y + box.height <= F64(height)
      }
    }
  }
}

test "the bar still fits once it offers the last album" {
  set_time_limit(120s)
  tab = finished()
  tab.press("escape")
  for (width, height) in [(360, 640), (667, 375), (844, 390), (820, 1180), (1366, 768)] {
    tab.resize(width, height)
    expect not tab.overflows_horizontally(css(".bar, .outing"))
    for box in tab.bounding_boxes(css(".bar button")) {
      expect box.x >= 0.0 and box.x + box.width <= F64(width)
      expect box.y + box.height <= F64(height)
    }

    expect tab.bounding_box("Sound").y < tab.bounding_box("Take off").y + 10.0
  }
}

test "random clicks and keys don't break it" {
  set_time_limit(120s)
  tab = open_tab("/")
  tab.set_frame_rate(4)
  tab.run_random_steps(40)
}
