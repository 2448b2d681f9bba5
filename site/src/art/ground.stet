// The paving, with a hole for the puddle. Whatever is drawn before it shows through as a
// reflection.
import random

import ../rules/camera { Camera }
import ../rules/puddle
import ../rules/space { Point }
import ./projection { coordinates, puddle_outline }
import ./town { houses_z }

// This is far past the edges of any picture.
const far = 4000.0
const stone_width = 0.42
const stone_depth = 0.3

const stones = scatter_stones()

// Only some stones are drawn, and none of them near the water.
fn scatter_stones() -> List<Point> {
  var found = List<Point>(), rng = random.new(3)
  for row in -18..34 {
    for column in -30..30 {
      stone = Point { x: F64(column) * 0.56 + F64(row % 2) * 0.28, z: F64(row) * 0.45 }
      if rng.chance(0.4) and not puddle.is_below(stone * 0.89) { found.push(stone) }
    }
  }

  found
}

fn stone_outlines(camera: Camera) -> Text {
  stones
    .filter(stone => stone.z > camera.lens.z + 1.0)
    .map(stone => outline(camera, stone))
    .join("")
}

fn outline(camera: Camera, stone: Point) -> Text {
  width = stone_width * camera.scale_at(stone.z)
  depth = camera.project(stone).y - camera.project(stone + Point { z: stone_depth }).y
  arc = "a{(width / 2.0).to_fixed(1)} {(depth / 2.0).to_fixed(2)} 0 1 0"
  left = camera.project(stone - Point { x: stone_width / 2.0 })
  "M{coordinates(left)}{arc} {width.to_fixed(1)} 0{arc} {(-width).to_fixed(1)} 0"
}

// Everything but the puddle, as a path to fill by the even-odd rule.
pub fn all_but_water(camera: Camera) -> Text {
  "M{-far} {-far}H{far}V{far}H{-far}z{puddle_outline(camera)}"
}

pub view Ground(camera: Camera) {
  live top = camera.project(Point { z: houses_z }).y - 1.0
  live water = puddle_outline(camera)

  <path class="water" d={@water}/>
  <path class="wet-edge" d={@water} stroke-width={camera.width / 130.0}/>
  <path class="paving" d="M{-far} {@top}H{far}V{far}H{-far}z{@water}"/>
  <path class="stones" d={stone_outlines(camera)}/>
}
