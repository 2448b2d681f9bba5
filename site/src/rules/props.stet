// The things in the square that can block a view. Each is flat, and faces the tourists. Only its
// outline counts, and not its string or post, which a picture draws behind her.
import ./space { Point }

pub type Outline = box | oval | dome

pub table Kind | outline: Outline {
  sign         | :box
  banner       | :box
  balloon      | :oval
  lantern      | :oval
  umbrella     | :dome
}

pub data Prop { kind: Kind, middle: Point, width: F64, height: F64 }

// Whether the prop fills this place in its own plane.
pub fn Prop.covers(self, x: F64, y: F64) -> Bool {
  // These run from -1 to 1 over the prop.
  across = (x - @middle.x) / (@width / 2.0)
  up = (y - @middle.y) / (@height / 2.0)
  match @kind.outline {
    :box => across.abs() <= 1.0 and up.abs() <= 1.0
    :oval => across.hypot(up) <= 1.0
    :dome => up >= -1.0 and across.hypot((up + 1.0) / 2.0) <= 1.0
  }
}

// Whether the prop cuts the straight line from a nearer point to a farther one.
pub fn Prop.cuts(self, near: Point, far: Point) -> Bool {
  // Nothing is hidden by a prop that's beyond it, or behind the lens.
  claim if @middle.z > far.z or @middle.z <= near.z { not result }

  if not (near.z < @middle.z <= far.z) { return false }
  crossing = near.toward(far, (@middle.z - near.z) / (far.z - near.z))
  @covers(crossing.x, crossing.y)
}
