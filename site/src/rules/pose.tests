import math { pi }

test "her corners turn with her, and only her wings fold" {
  climbing = Pose { position: Point { x: 1.0, y: 2.0 }, angle: pi / 2.0, spread: 0.5 }
  for (x, y) in [(1.0, 2.21), (0.8675, 1.87), (1.1325, 1.87), (0.935, 1.71), (1.065, 1.71)] {
    expect climbing.landmarks().any(corner => (corner - Point { x, y }).length() < 1e-9)
  }
}

test "all of her is within her radius" (angle: u8) {
  pose = Pose { position: Point {}, angle: F64(angle) / 40.0 }
  expect pose.landmarks().all(corner => corner.length() <= radius)
}
