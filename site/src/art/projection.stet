// Turns places in the square into SVG. Everything upright is a flat card, which is drawn in
// centimeters with y pointing down, and then moved and scaled to where a camera sees it.
import ../rules/camera { Camera, Pixel }
import ../rules/puddle
import ../rules/space { Point }

// The ground is cut off this close to the lens, where it's far below any frame.
const nearest = 0.05

// The transform for a card whose origin is at `anchor`, or for that card's reflection.
pub fn card(camera: Camera, anchor: Point, is_mirrored: Bool = false) -> Text {
  origin = camera.project(if is_mirrored { anchor.mirrored() } else { anchor })
  scale = camera.scale_at(anchor.z) / 100.0
  upright = if is_mirrored { -scale } else { scale }
  "translate({coordinates(origin)}) scale({scale.to_fixed(4)} {upright.to_fixed(4)})"
}

pub fn coordinates(pixel: Pixel) -> Text { "{pixel.x.to_fixed(1)} {pixel.y.to_fixed(1)}" }

pub fn line_through(camera: Camera, points: [Point]) -> Text {
  "M" + points.map(point => coordinates(camera.project(point))).join("L")
}

pub fn puddle_outline(camera: Camera) -> Text {
  line_through(camera, part_beyond(puddle.rim(), camera.lens.z + nearest)) + "Z"
}

// What's left of an outline when everything nearer than `z` is cut away.
fn part_beyond(outline: [Point], z: F64) -> List<Point> {
  var kept = List<Point>()
  for i, from in outline {
    to = outline[(i + 1) % outline.size]
    if from.z >= z { kept.push(from) }
    if (from.z >= z) != (to.z >= z) { kept.push(from.toward(to, (z - from.z) / (to.z - from.z))) }
  }

  kept
}
