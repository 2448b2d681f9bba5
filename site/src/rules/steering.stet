// What the player is doing to steer. It can stay the same while the way that she's asked to fly
// changes, as when she circles a pointer that's at rest.
import ./heading { Heading }
import ./space { Point }

// Keys push her one way, wherever she is. With no steering, the push is nothing.
pub type Steering = push(Point) | toward(Point)

pub fn Steering.wish(self, from: Point) -> Heading? {
  way = match self {
    :push(push) => push
    :toward(target) => target - from
  }

  Heading.along(way.x, way.y)
}
