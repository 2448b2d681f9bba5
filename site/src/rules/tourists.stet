// The people round the puddle, from left to right, and where each holds a lens.
import ./camera { Camera }
import ./space { Point }

pub table Tourist | title: Str | x: F64 | height: F64 | z: F64 | wide_span: F64 | close_span: F64 {
  pip             | "Pip"      | -3.7   | 0.2         | -3.9   | 1.6            | 1.1
  odile           | "Odile"    | -1.5   | 1.05        | -5.4   | 1.58           | 1.1
  kenji           | "Kenji"    | 1.5    | 0.75        | -5.4   | 1.48           | 1.1
  marisol         | "Marisol"  | 3.7    | 0.45        | -3.9   | 1.7            | 1.15
}

// A wide picture has spare water below the tower's reflection, and a close one has next to none.
pub type Framing = wide | close

pub fn Tourist.lens(self) -> Point {
  claim result.x == @x and result.y == @height and result.z == @z

  Point { x: @x, y: @height, z: @z }
}

pub fn Tourist.camera(self, framing: Framing) -> Camera {
  claim identical(result.lens, @lens())
  claim if framing == :wide { identical(result, Camera.framing_tower(@lens(), @wide_span)) }
  claim if framing == :close {
    identical(result, Camera.framing_tower(@lens(), @close_span))
  }

  Camera.framing_tower(@lens(), if framing == :wide { @wide_span } else { @close_span })
}

// The law of reflection, in sight.stet, is proved for a lens within these bounds.
claim every tourist: Tourist {
  tourist.x.abs() <= 20.0 and 0.1 <= tourist.height <= 20.0 and tourist.z.abs() <= 20.0
}

// Zooming in makes everything larger, and no two tourists frame from the same height.
claim every tourist: Tourist { tourist.camera(:close).zoom > tourist.camera(:wide).zoom }

claim every one: Tourist {
  every other: Tourist { one == other or (one.lens().y - other.lens().y).abs() >= 0.2 }
}
