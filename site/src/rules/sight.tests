import ./space { tower_top }

// Five meters ahead, this frame covers y from about -4.7 to 3.3.
const crouched = Camera.framing_tower(Point { y: 1.0, z: -5.0 }, 1.6)

// The direct line to this rises from 1 to 2. The reflected one falls to the water at z = -3.33, and
// then climbs 0.6 for each meter.
const low_bird = Point { y: 2.0 }

fn sign_at(y: F64, z: F64) -> Prop {
  Prop { kind: :sign, middle: Point { y, z }, width: 0.2, height: 0.2 }
}

fn hindrances(props: [Prop], point: Point) -> (Hindrance?, Hindrance?) {
  (direct_hindrance(crouched, props, point), reflected_hindrance(crouched, props, false, point))
}

test "a climbing bird leaves the direct view first, and then the reflection" {
  expect hindrances([], low_bird) == (none, none)
  expect hindrances([], Point { y: 4.0 }) == (some(:out_of_frame), none)
  expect hindrances([], Point { y: 5.0 }) == (some(:out_of_frame), some(:out_of_frame))
}

test "a prop on the direct line leaves the reflection alone" {
  expect hindrances([sign_at(1.6, -2.0)], low_bird) == (some(:behind(:sign)), none)
}

test "a prop on either leg of the reflected line leaves the direct view alone" {
  expect hindrances([sign_at(0.4, -4.0)], low_bird) == (none, some(:behind(:sign)))
  expect hindrances([sign_at(0.8, -2.0)], low_bird) == (none, some(:behind(:sign)))
}

test "a prop beyond the bird hides nothing" {
  expect hindrances([sign_at(2.2, 1.0), sign_at(2.6, 1.0)], low_bird) == (none, none)
}

test "cobblestones and ripples reflect nothing" {
  expect reflected_hindrance(crouched, [], false, Point { y: 0.5, z: 15.0 }) == some(:dry_ground)
  expect reflected_hindrance(crouched, [], false, tower_top) is none
  expect reflected_hindrance(crouched, [], true, tower_top) == some(:ripples)
}

test "light leaves the water at the angle at which it arrives" (across: i8, up: u8, height: u8) {
  lens = Point { x: 1.0, y: 0.1 + F64(height) / 100.0, z: -5.0 }
  bird = Point { x: F64(across) / 20.0, y: 0.1 + F64(up) / 40.0 }
  water = bounce(lens, bird)
  (arriving, leaving) = (water - bird, lens - water)
  expect water.y == 0.0
  expect (arriving.mirrored() / arriving.length() - leaving / leaving.length()).length() < 1e-9
}
