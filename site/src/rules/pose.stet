// The swallow's shape at one instant. A picture is judged by the corners of the shape that's drawn,
// so even a wingtip at the edge of the sky counts.
import ./space { Point }

// These are measured from her middle, as she faces right with her wings wide open. She's the same
// on both sides.
pub const beak = Point { x: 0.21 }
pub const wrist = Point { x: 0.1, y: 0.12 }
pub const wing_bend = Point { x: 0.01, y: 0.21 }
pub const wingtip = Point { x: -0.13, y: 0.265 }
pub const tail_tip = Point { x: -0.29, y: 0.065 }

// No part of her is farther than this from her middle.
pub const radius = 0.3

// `angle` is in radians, and `spread` is how far her wings are open, up to 1.
pub data Pose { position: Point, angle: F64 = 0.0, spread: F64 = 1.0 }

// Where her middle and each of her corners are in the square.
pub fn Pose.landmarks(self) -> List<Point> {
  claim result.size == 10

  one_side: List<Point> = [@folded(wrist), @folded(wing_bend), @folded(wingtip), tail_tip]
  other_side = one_side.map(corner => corner.mirrored())
  ([Point {}, beak] + one_side + other_side).map(corner => @place(corner))
}

fn Pose.folded(self, corner: Point) -> Point { Point { ..corner, y: corner.y * @spread } }

fn Pose.place(self, corner: Point) -> Point {
  (sine, cosine) = (@angle.sin(), @angle.cos())
  @position
    + Point { x: corner.x * cosine - corner.y * sine, y: corner.x * sine + corner.y * cosine }
}
