import test_tabs { BrowserTab, css, wait }

import ../helpers {
  circling, coincide, move_pointer, moved, numbers_in, path_of, take_off, transforms,
}
import ../rules/camera { Pixel, photo_width }
import ../rules/outings { Outing }
import ../rules/pose { Pose }
import ../rules/puddle
import ../rules/sight { direct_hindrance, reflected_hindrance }
import ../rules/space { Point, tower_top }
import ../rules/tourists { Tourist }

with test_tabs

test "a prop is drawn over the bird, and its reflection over hers" {
  tab = take_off(outing: "The festival")
  expect tab.count(css(".odile .picture .bird ~ .prop")) == 1
  expect tab.count(css(".odile .picture .mirrored-bird ~ .prop")) == 1
}

test "only props are drawn over her, and only they and the ground over her reflection" {
  tab = take_off(outing: "Lanterns")
  expect tab.count(css(".odile .picture .bird ~ *")) == 4
  expect tab.count(css(".odile .picture .bird ~ .prop")) == 4
  expect tab.count(css(".odile .picture .mirrored-bird ~ *")) == 4
  expect tab.count(css(".odile .picture .mirrored-bird ~ .prop")) == 4
  expect tab.count(css(".odile .picture > :first-child > .mirrored-bird")) == 1
}

// Expects the drawings to fill just the boxes that the rules give the props, the farthest first.
fn expect_only_props(tab: BrowserTab, picture: Str, drawings: Str, corners: [(Pixel, Pixel)]) {
  frame = tab.bounding_box(css(picture))
  scale = frame.width / photo_width
  boxes = tab.bounding_boxes(css("{picture} {drawings}"))
  expect boxes.size == corners.size
  for i, box in boxes {
    (one, other) = corners[i]
    expect (box.x - frame.x).is_near(scale * one.x, 1.0)
    expect (box.y - frame.y).is_near(scale * min(one.y, other.y), 1.0)
    expect box.width.is_near(scale * (other.x - one.x), 1.0)
    expect box.height.is_near(scale * (other.y - one.y).abs(), 1.0)
  }
}

// The order of drawing is the same wherever she is, so this covers every pose.
test "whatever is drawn over her or her reflection is something that's judged to block a view" {
  set_time_limit(120s)
  for outing in Outing.all.filter(each => not each.plan().props.is_empty()) {
    tab = take_off(outing: outing.title)
    for tourist in Tourist.all {
      viewer = tourist.camera(outing.plan().framing(tourist))
      corners = outing.plan().props.sorted_by(prop => -prop.middle.z).map(prop => {
        half = Point { x: prop.width, y: prop.height } / 2.0
        (prop.middle - half, prop.middle + half)
      })

      real = corners.map(((one, other)) => (viewer.project(one), viewer.project(other)))
      mirrored = corners.map(
        ((one, other)) => (viewer.project(one.mirrored()), viewer.project(other.mirrored()))
      )

      picture = ".viewfinder.{tourist.name} .picture"
      expect_only_props(tab, picture, ".bird ~ *", real)
      expect_only_props(tab, picture, ".mirrored-bird ~ *", mirrored)

      // The town and the ground come after the reflection too, and so may what's kept to dry land.
      scenery = "use, .water, .wet-edge, .paving, .stones, [clip-path^='url(#dry-']"
      expect_only_props(tab, picture, "> :first-child ~ :not({scenery}, .bird)", real)
    }

    tab.close()
  }
}

// Whether Chromium finds this drawing on top, where a point falls in the enlarged picture.
fn is_on_top(tab: BrowserTab, drawing: Str, photo: Photo, point: Point) -> Bool {
  if not photo.camera().frames(point) { return false }
  pixel = photo.camera().project(point)
  tab.point_at(css(".enlargement .picture"), pixel.x, pixel.y)
  tab.count(css(".enlargement {drawing}:hover")) == 1
}

test "she can be seen in the album's pictures just where she was judged to be" {
  set_time_limit(180s)

  // She circles behind the banner, which hides now her and now her reflection.
  tab = take_off(outing: "The festival", frame_rate: 10)
  move_pointer(tab, -1.0, 1.5)
  wait(30s)

  var sights = Set<(Bool, Bool)>()
  for i, photo in circling(:evening, -1.0, 1.5) {
    (viewer, middle) = (photo.camera(), photo.bird.position)
    if not viewer.frames(middle) { continue }
    in_sky = direct_hindrance(viewer, photo.props, middle) is none
    in_water = reflected_hindrance(viewer, photo.props, photo.is_rippled, middle) is none
    sights.add((in_sky, in_water))

    tab.click("Open picture {i + 1}")
    expect is_on_top(tab, ".bird", photo, middle) == in_sky
    expect is_on_top(tab, ".mirrored-bird", photo, middle.mirrored()) == in_water
    tab.press("escape")
  }

  expect sights.has((true, true)) and sights.has((true, false)) and sights.has((false, true))
}

// These run the length of her body and across her wings, 2 cm apart and well inside her outline.
fn points_on(bird: Pose) -> List<Point> {
  body = List.filled_by(14, i => Point { x: 0.02 * F64(i) - 0.12 })
  wings = List.filled_by(13, i => Point { x: 0.03, y: (0.02 * F64(i) - 0.12) * bird.spread })
  (sine, cosine) = (bird.angle.sin(), bird.angle.cos())
  (body + wings).map(
    point => bird.position
      + Point { x: point.x * cosine - point.y * sine, y: point.x * sine + point.y * cosine }
  )
}

test "a lantern's post doesn't cut through a perfect picture, and the lantern still hides her" {
  set_time_limit(180s)

  // The pointer arrives just in time to have her there for that picture.
  (tourist, x, y, frames, number) =
    each((Tourist.odile, -2.2, 1.6, 285, 11), (Tourist.marisol, 3.75, 1.4, 159, 6))

  photo = circling(:dusk, x, y, after_frames: frames)[number - 1]
  expect photo.tourist == tourist and (photo.bird.position - Point { x, y }).length() < 0.011
  for degrees in 0..360 {
    bird = Pose { position: Point { x, y }, angle: F64(degrees).to_radians() }
    expect Photo { ..photo, bird }.stars() == 3
  }

  tab = take_off(outing: "Lanterns", frame_rate: 10)
  wait(100ms * frames)
  move_pointer(tab, x, y)
  wait(40s - 100ms * frames)
  tab.click("Open picture {number}")
  expect tab.texts(css(".close-up .stars")) == ["★★★"]
  for point in points_on(photo.bird) {
    expect is_on_top(tab, ".mirrored-bird", photo, point.mirrored())
  }

  expect is_on_top(tab, ".prop", photo, photo.bird.position)
}

test "each picture has the tower, its reflection and the water's edge where the rules do" {
  outing = each(Outing.dawn, Outing.noon, Outing.dusk)
  tab = take_off(outing: outing.title)
  tip = Pixel { x: 0.0, y: -950.0 }
  for tourist in Tourist.all {
    viewer = tourist.camera(outing.plan().framing(tourist))
    picture = ".viewfinder.{tourist.name} .picture"
    expect tab.attribute(css(picture), "viewBox") == "0 0 {viewer.width} {viewer.height}"
    for (layer, top) in [(picture, tower_top), ("{picture} > g", tower_top.mirrored())] {
      placing = transforms(tab, ["{layer} > [href='#tower']"])
      expect coincide(moved(tip, by: placing), viewer.project(top))
    }

    // The hole in the paving follows its outer edge, which ends at the first z.
    (_, some(hole)) = path_of(tab, "{picture} .paving").cut('z') else panic("there's no hole")
    edge = numbers_in(hole).chunks(2).list().map(pair => Pixel { x: pair[0], y: pair[1] })
    in_view = puddle.rim().filter(point => viewer.frames(point))
    expect in_view.size > 10
    expect in_view.all(point => edge.any(drawn => coincide(drawn, viewer.project(point))))

    // The posts that are drawn after her reflection are kept out of that same hole.
    clip = tab.attribute(css("{picture} > [clip-path]"), "clip-path") else panic("no clip")
    dry = "{clip.replace("url(", "").replace(")", "")} > [clip-rule='evenodd']"
    expect path_of(tab, dry).ends_with("z{hole}")
  }
}

test "the sign covers just the part of Odile's picture that it's judged to" {
  tab = take_off(outing: "After the rain")
  picture = tab.bounding_box(css(".odile .picture"))
  sign = tab.bounding_box(css(".odile .picture .bird ~ .prop .board"))

  // It's 3 m from her lens, where her frame is 3.3 m tall. The frame's left edge is at x = -2.390
  // there, and its top is at y = 2.385. The sign's corner is at (-2.425, 1.425).
  meter = picture.height / 3.3
  expect ((sign.x - picture.x) / meter).is_near(-0.035, 0.01)
  expect ((sign.y - picture.y) / meter).is_near(0.96, 0.01)
  expect (sign.width / meter).is_near(1.15, 0.01) and (sign.height / meter).is_near(0.75, 0.01)
}

test "the bird that's drawn is turned the way she flies, and as large as she's judged to be" {
  tab = take_off(frame_rate: 60)
  level = tab.bounding_box(css(".action > .bird"))
  meter = tab.bounding_box(css(".action")).width / 1200.0 * 85.0
  expect (level.width / meter).is_near(0.5, 0.015) and (level.height / meter).is_near(0.53, 0.015)

  tab.key_down("up")
  wait(700ms)
  expect (tab.attribute(css(".action > .bird"), "transform") else "").ends_with("rotate(-90.0)")
}

test "her wings are drawn folding as she beats them" {
  tab = take_off(frame_rate: 60)
  wings = css(".odile .picture .bird use:first-child")
  expect tab.attribute(wings, "transform") == "scale(1 1.00)"

  // In level flight she beats 2.6 times a second, so they're narrowest after 0.19 s.
  wait(210ms)
  expect (tab.attribute(wings, "transform") else "").starts_with("scale(1 0.6")
}
