// Helpers that the page tests share.
import test_tabs { BrowserTab, css, open_tab, role, wait }

import ./rules/camera { Pixel }
import ./rules/flying { fly, pushing, tick_after, toward }
import ./rules/outings { Outing }
import ./rules/photo { Photo }
import ./rules/round { Round }
import ./rules/space { Point }
import ./rules/tourists { Tourist }

// A desktop's window, and a phone's either way up.
pub const window_sizes = [(1366, 768), (390, 800), (844, 390)]

pub const the_ghost = ".action .bird-outline"

// Where a drawing has been put. Its transform begins "translate(X Y)".
pub fn place_of(tab: BrowserTab, selector: Str) -> Pixel {
  transform = tab.attribute(css(selector), "transform") else panic("{selector} has no transform")
  (pair, _) = transform.replace("translate(", "").cut(')')
  [x, y] = pair.split(' ').list().filter_map(word => word.to_float()) else panic("unknown form")
  Pixel { x, y }
}

// Where the stage shows a drawing, in meters. It has 85 units to the meter, with y = 3.7 at 250.
pub fn on_stage(tab: BrowserTab, selector: Str) -> Point {
  place = place_of(tab, selector)
  Point { x: (place.x - 600.0) / 85.0, y: 3.7 - (place.y - 250.0) / 85.0 }
}

fn in_stage_units(x: F64, y: F64) -> Pixel {
  Pixel { x: 600.0 + 85.0 * x, y: 250.0 + 85.0 * (3.7 - y) }
}

// These take a place on the stage in meters, across and up.
pub fn move_pointer(tab: BrowserTab, x: F64, y: F64) {
  place = in_stage_units(x, y)
  tab.point_at(css(".action"), place.x, place.y)
}

pub fn put_finger(tab: BrowserTab, x: F64, y: F64) {
  place = in_stage_units(x, y)
  tab.finger_down(css(".action"), place.x, place.y)
}

pub fn swallow_at(tab: BrowserTab) -> Point { on_stage(tab, ".action > .bird") }

// Where a picture that this tourist took in an outing has her, in meters.
pub fn pictured_at(tab: BrowserTab, picture: Str, outing: Outing, tourist: Tourist) -> Point {
  tourist.camera(outing.plan().framing(tourist)).point_at(place_of(tab, "{picture} .bird"), 0.0)
}

// Which way a drawing of her faces, in degrees counterclockwise from the right.
pub fn facing(tab: BrowserTab, selector: Str) -> F64 { -numbers_in(transforms(tab, [selector]))[4] }

pub fn is_within_3_cm(place: Point, x: F64, y: F64) -> Bool {
  (place - Point { x, y }).length() <= 0.03
}

// Opens the page and starts an outing. She sets off to the right from (-5, 2), at 3.1 m a second.
pub fn take_off(outing: Str = "First light", frame_rate: Int = 20) -> BrowserTab {
  tab = open_tab("/")
  tab.set_frame_rate(frame_rate)

  // A test that makes a sound has to run in Chromium, which is much slower.
  if tab.attribute("Sound", "aria-pressed") == "true" { tab.click("Sound") }
  tab.click(outing)
  tab.click("Take off")
  tab
}

// Plays a whole outing without steering, which leaves its album open.
pub fn finished(outing: Str = "First light") -> BrowserTab {
  tab = take_off(outing: outing, frame_rate: 10)
  wait(40s)
  tab
}

pub fn practice(tab: BrowserTab, picture: Int) {
  tab.click("Open picture {picture}")
  tab.click("Practice this shot")
}

pub fn go_back(tab: BrowserTab) {
  tab.press("p")
  tab.click("Back two seconds")
}

pub fn leave_the_window(tab: BrowserTab) {
  tab.hide()
  tab.show()
}

// What's outside the box is the dialog's backdrop, so the place is measured from the box's corner.
pub fn click_outside(tab: BrowserTab, dialog: Str) {
  tab.point_at(css(dialog), 40.0, -10.0)
  tab.pointer_down()
  tab.pointer_up()
}

pub fn is_paused(tab: BrowserTab) -> Bool { tab.is_visible(role(:dialog, "Paused")) }
pub fn ghost_says(tab: BrowserTab) -> List<Text> { tab.texts(css(".forecast text")) }
pub fn pictures_taken(tab: BrowserTab) -> Int { tab.count(css(".film .stars")) }

// Expects her to be waiting for Go at this place, with this countdown and this total in the bar.
pub fn expect_held_at(tab: BrowserTab, x: F64, y: F64, countdown: Str, total: Str) {
  wait(20s)
  expect is_within_3_cm(swallow_at(tab), x, y) and tab.texts(css(".countdown")) == [countdown]
  expect tab.count(role(:dialog)) == 0 and tab.count(css("dialog")) == 0
  expect tab.is_visible("Go") and tab.is_focused("Go") and tab.count(css(".foreseen")) == 0
  expect tab.texts(css(".total")) == [total]
  if total == "Practice" { expect pictures_taken(tab) == 0 }
}

pub fn is_chosen(tab: BrowserTab, outing: Str) -> Bool {
  tab.attribute(role(:button, outing), "aria-pressed") == "true"
}

pub fn album_words(tab: BrowserTab) -> List<Text> {
  tab.texts(css(".album header, .prints li, .album footer button"))
}

// Expects these to show whole, inside the window and inside the dialog or the bar that has them.
pub fn expect_fits(tab: BrowserTab, within: Str, parts: Str, count: Int) {
  for (width, height) in window_sizes[..] + [(667, 375), (360, 640), (820, 1180)] {
    tab.resize(width, height)
    outer = tab.bounding_box(css(within))
    expect outer.x >= 0.0 and outer.x + outer.width <= F64(width)
    expect outer.y >= 0.0 and outer.y + outer.height <= F64(height)
    boxes = tab.bounding_boxes(css("{within} :is({parts})"))
    expect boxes.size == count
    for box in boxes {
      expect box.x >= outer.x and box.x + box.width <= outer.x + outer.width
      expect box.y >= outer.y and box.y + box.height <= outer.y + outer.height
      expect boxes.count(other => other.overlaps(box)) == 1
    }
  }
}

// The pictures of a flight by the rules alone, with the pointer left at one place.
pub fn circling(outing: Outing, x: F64, y: F64, after_frames: Int = 0) -> List<Photo> {
  var round = Round(outing.plan())
  fly(edit round, until: tick_after(after_frames))
  fly(edit round, steering: toward(x, y))
  round.album
}

// Plays Lanterns with Down held after eight seconds, so that only its later pictures are rippled.
pub fn finished_with_a_dive() -> BrowserTab {
  tab = take_off(outing: "Lanterns", frame_rate: 10)
  wait(8s)
  tab.key_down("down")
  wait(32s)
  tab.key_up("down")
  tab
}

// The pictures that it leaves in the album, by the rules alone.
pub fn pictures_with_a_dive() -> List<Photo> {
  var round = Round(Outing.dusk.plan())
  fly(edit round, until: tick_after(80))
  fly(edit round, steering: pushing(0.0, -1.0))
  round.album
}

// Expects a drawing to have this photograph's camera, bird, props and water.
pub fn expect_shows(tab: BrowserTab, picture: Str, photo: Photo) {
  expect coincide(place_of(tab, "{picture} .bird"), photo.camera().project(photo.bird.position))
  expect tab.count(css("{picture} .prop")) == 2 * photo.props.size
  expect tab.count(css("{picture} .rippled")) == if photo.is_rippled { 1 } else { 0 }
  expect tab.count(css("{picture} .mirrored-bird")) == if photo.is_rippled { 0 } else { 1 }

  placing = numbers_in(transforms(tab, ["{picture} .bird"]))
  expect placing[4].is_near(-photo.bird.angle.to_degrees(), 0.051)
  wings = numbers_in(transforms(tab, ["{picture} .bird > [href='#wings']"]))
  expect wings[1].is_near(photo.bird.spread, 0.0051)
}

pub fn path_of(tab: BrowserTab, selector: Str) -> Text {
  tab.attribute(css(selector), "d") else panic("{selector} isn't a path")
}

// The numbers in a path, which come in pairs. A patch's "h0" only makes a dot.
pub fn path_numbers(tab: BrowserTab, selector: Str) -> List<F64> {
  numbers_in(path_of(tab, selector).replace("h0", ""))
}

// The numbers in a path or a transform.
pub fn numbers_in(text: Str) -> List<F64> {
  var spaced = ""
  for c in text.bytes {
    spaced.push(if c.is_digit() or c is '.' | '-' { c } else { ' ' })
  }

  spaced.words().list().map(word => word.to_float() else panic("{word} isn't a number"))
}

// The transforms of the elements that move a drawing, which are named from the outermost in.
pub fn transforms(tab: BrowserTab, selectors: [Text]) -> Text {
  selectors.filter_map(selector => tab.attribute(css(selector), "transform")).join(" ")
}

// Where a point of a drawing ends up, as a browser would work it out.
pub fn moved(point: Pixel, by: Str) -> Pixel {
  var (x, y) = (point.x, point.y)
  for step in reverse by.split(')').list() {
    (name, some(arguments)) = step.trim().cut('(') else continue
    (x, y) = match (name, numbers_in(arguments)) {
      ("translate", [right, down]) => (x + right, y + down)
      ("scale", [across, down]) => (x * across, y * down)
      ("rotate", [degrees]) => {
        (sine, cosine) = (degrees.to_radians().sin(), degrees.to_radians().cos())
        (x * cosine - y * sine, x * sine + y * cosine)
      }
      else => panic("{step} is an unknown transform")
    }
  }

  Pixel { x, y }
}

// The page rounds what it draws, so this allows a third of a unit.
pub fn coincide(one: Pixel, other: Pixel) -> Bool {
  (one.x - other.x).hypot(one.y - other.y) < 0.33
}
