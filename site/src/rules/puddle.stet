// The famous puddle: an oval with a wavy rim.
import math { tau }

import ./space { Point }

const middle = Point { z: -0.2 }
const half_width = 5.3
const half_depth = 5.6
const rim_points = 180

// How far the water reaches in a direction, as a share of the plain oval's reach.
fn reach(angle: F64) -> F64 {
  // The waves leave a spit of dry ground for each tourist, and the far side is more ragged.
  0.99 + 0.02 * (12.0 * angle).cos() + 0.025 * (5.0 * angle).sin() * (1.0 + angle.sin())
}

// Whether there's water straight below a point.
pub fn is_below(point: Point) -> Bool {
  across = (point.x - middle.x) / half_width
  along = (point.z - middle.z) / half_depth
  across.hypot(along) <= reach(along.atan2(across))
}

// The water's edge, as points that are close enough together to draw.
pub fn rim() -> List<Point> {
  List.filled_by(rim_points, i => {
    angle = tau * F64(i) / F64(rim_points)
    middle + Point { x: half_width * angle.cos(), z: half_depth * angle.sin() } * reach(angle)
  })
}
