import test_tabs { css, open_tab }

with test_tabs

test "the first screen says what to do, and Enter takes off" {
  tab = open_tab("/")
  expect tab.texts(css("h1")) == ["Only in the Reflection"]
  tab.click("Sound")
  tab.click("After the rain")
  expect tab.has_text(css(".advice"), "Odile and Kenji have zoomed in")
  tab.reload()
  tab.press("enter")
  expect tab.is_visible("Pause") and not tab.is_visible(css("h1"))
}

test "everything fits a phone either way up, a tablet and a desktop" {
  set_time_limit(120s)
  tab = open_tab("/")
  tab.set_frame_rate(10)
  tab.click("Lanterns")
  for is_flying in [false, true] {
    if is_flying { tab.click("Take off") }
    for (width, height) in [(360, 640), (844, 390), (820, 1180), (1920, 1000)] {
      tab.resize(width, height)
      expect not tab.overflows_horizontally(css("html"))
      expect tab.bounding_box(css(".action")).width > 330.0
      for box in tab.bounding_boxes(css(".viewfinder, .bar button, .film li")) {
        expect box.x >= 0.0 and box.x + box.width <= F64(width)
        expect box.y >= 0.0 and box.y + box.height <= F64(height)
      }
    }
  }
}

test "random clicks and keys don't break it" {
  set_time_limit(120s)
  tab = open_tab("/")
  tab.set_frame_rate(4)
  tab.run_random_steps(40)
}
