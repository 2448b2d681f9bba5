// Helpers that the page tests share.
import test_tabs { BrowserTab, css, open_tab, wait }

import ./rules/camera { Pixel }
import ./rules/space { Point }

// Where a drawing has been put. Its transform begins "translate(X Y)".
pub fn place_of(tab: BrowserTab, selector: Str) -> Pixel {
  transform = tab.attribute(css(selector), "transform") else panic("{selector} has no transform")
  (pair, _) = transform.replace("translate(", "").cut(')')
  [x, y] = pair.split(' ').list().filter_map(word => word.to_float()) else panic("unknown form")
  Pixel { x, y }
}

// Where the stage shows the swallow, in meters. It has 85 units to the meter, with y = 3.7 at 250.
pub fn swallow_at(tab: BrowserTab) -> Point {
  place = place_of(tab, ".action > .bird")
  Point { x: (place.x - 600.0) / 85.0, y: 3.7 - (place.y - 250.0) / 85.0 }
}

// Opens the page and starts an outing. She sets off to the right from (-5, 2), at 3.1 m a second.
pub fn take_off(outing: Str = "First light", frame_rate: Int = 20) -> BrowserTab {
  tab = open_tab("/")
  tab.set_frame_rate(frame_rate)

  // A test that makes a sound has to run in Chromium, which is much slower.
  if tab.attribute("Sound", "aria-pressed") == "true" { tab.click("Sound") }
  tab.click(outing)
  tab.click("Take off")
  tab
}

// Plays a whole outing without steering, which leaves its album open.
pub fn finished(outing: Str = "First light") -> BrowserTab {
  tab = take_off(outing: outing, frame_rate: 10)
  wait(40s)
  tab
}
