// The two ways for light to get from a point to a camera: straight, and by way of the water.
import ./camera { Camera }
import ./props { Kind, Prop }
import ./puddle
import ./space { Point }

// What keeps a point out of a picture.
pub type Hindrance = out_of_frame | behind(Kind) | dry_ground | ripples

// Returns none if the camera sees the point directly.
pub fn direct_hindrance(camera: Camera, props: [Prop], point: Point) -> Hindrance? {
  claim (result is none) == (camera.frames(point) and is_clear(props, camera.lens, point))

  if not camera.frames(point) { return Hindrance.out_of_frame }
  obstruction(props, camera.lens, point)
}

// Returns none if the camera sees the point's reflection. That light takes two legs, and a prop can
// cut either.
pub fn reflected_hindrance(
  camera: Camera,
  props: [Prop],
  is_rippled: Bool,
  point: Point,
) -> Hindrance? {
  spec spot = bounce(camera.lens, point)
  claim (result is none)
    == (camera.frames(point.mirrored())
      and puddle.is_below(spot)
      and not is_rippled
      and is_clear(props, camera.lens, spot)
      and is_clear(props, spot, point))

  if is_rippled { return Hindrance.ripples }
  if not camera.frames(point.mirrored()) { return Hindrance.out_of_frame }
  water = bounce(camera.lens, point)
  if not puddle.is_below(water) { return Hindrance.dry_ground }
  if obstruction(props, camera.lens, water) is some(found) { return found }
  obstruction(props, water, point)
}

// Where light from a point meets the ground, if it's to be reflected into the lens.
pub fn bounce(lens: Point, point: Point) -> Point {
  claim result.y == 0.0

  // The light leaves the water at the slope at which it arrives.
  claim if is_in_square(lens) and is_in_square(point) and lens.y >= 0.1 and point.y >= 0.0 {
    ((result.x - lens.x) * point.y - (point.x - result.x) * lens.y).abs() <= 1e-9
      and ((result.z - lens.z) * point.y - (point.z - result.z) * lens.y).abs() <= 1e-9
  }

  Point { ..lens.toward(point, lens.y / (lens.y + point.y)), y: 0.0 }
}

spec fn is_in_square(point: Point) -> Bool {
  point.x.abs() <= 20.0 and point.y.abs() <= 20.0 and point.z.abs() <= 20.0
}

pub spec fn is_clear(props: [Prop], near: Point, far: Point) -> Bool {
  every prop in props { not prop.cuts(near, far) }
}

fn obstruction(props: [Prop], near: Point, far: Point) -> Hindrance? {
  claim (result is none) == is_clear(props, near, far)

  prop = try props.first_where(prop => prop.cuts(near, far))
  Hindrance.behind(prop.kind)
}
