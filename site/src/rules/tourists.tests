import ./puddle
import ./sight { direct_hindrance, reflected_hindrance }
import ./space { tower_top }

test "everyone frames the tower and its reflection" (tourist: Tourist, framing: Framing) {
  expect direct_hindrance(tourist.camera(framing), [], tower_top) is none
  expect reflected_hindrance(tourist.camera(framing), [], false, tower_top) is none
}

test "no two are at the same height" (one: Tourist, other: Tourist) {
  expect one == other or (one.height - other.height).abs() >= 0.2
}

// That's why the tourists aren't among the obstructions.
test "nobody is within a meter of anyone else's picture" (one: Tourist, other: Tourist) {
  for side in [-1.0, 0.0, 1.0] {
    expect not one.camera(:wide).frames(other.lens() + Point { x: side })
  }
}

test "everyone holds a lens over the water, and keeps their knees dry" (tourist: Tourist) {
  expect puddle.is_below(tourist.lens())
  expect not puddle.is_below(tourist.lens() + Point { x: 0.3 * tourist.x.sign() })
}
