// The square is measured in meters. x runs to the right, y runs up from the water, and z runs away
// from the tourists toward the tower. The swallow flies in the plane where z is 0.
pub data Point { x: F64 = 0.0, y: F64 = 0.0, z: F64 = 0.0 }
pub Point is vector

// The tip of the weathervane, which every tourist wants in the picture.
pub const tower_top = Point { y: 9.5, z: 16.0 }

// Where the water makes this point appear to be.
pub fn Point.mirrored(self) -> Point { Point { ..self, y: -@y } }

// The point that's a given share of the way from this one to another.
pub fn Point.toward(self, other: Point, share: F64) -> Point { self + (other - self) * share }

pub fn Point.length(self) -> F64 { (@x * @x + @y * @y + @z * @z).sqrt() }
