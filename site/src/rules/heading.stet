// A direction in the swallow's plane.

// Its length is 1, so nothing that moves along it can stand still.
pub type Heading { pub readonly x: F64, pub readonly y: F64 }
  claim @x.abs() <= 1.001 and @y.abs() <= 1.001
  claim @x.abs() >= 0.7 or @y.abs() >= 0.7

pub const rightward = Heading { x: 1.0, y: 0.0 }
pub const leftward = Heading { x: -1.0, y: 0.0 }

// Returns none for an offset that's too short, or too long, to measure.
pub fn Heading.along(x: F64, y: F64) -> Heading? {
  if not (x.abs() <= 1000.0 and y.abs() <= 1000.0) { return none }
  length = (x * x + y * y).sqrt()
  if length < 0.001 { return none }
  (across, up) = (x / length, y / length)
  prove (across * across + up * up - 1.0).abs() <= 1e-9
  Heading { x: across, y: up }
}

// The angle in radians, counterclockwise from the right.
pub fn Heading.angle(self) -> F64 { @y.atan2(@x) }

// The shorter turn that leads to another heading.
pub fn Heading.turn_to(self, other: Heading) -> F64 {
  (@x * other.y - @y * other.x).atan2(@x * other.x + @y * other.y)
}

pub fn Heading.turned_by(self, turn: F64) -> Heading {
  angle = @angle() + turn
  Heading.along(angle.cos(), angle.sin()) else panic("a turn has to be a finite angle")
}

pub fn Heading.flipped_across(self) -> Heading { Heading { x: -@x, y: @y } }
pub fn Heading.flipped_up(self) -> Heading { Heading { x: @x, y: -@y } }
