// From here the tower's tip is 20 m ahead, 4 m to the right and 9 m up.
const camera = Camera.framing_tower(Point { x: -4.0, y: 0.5, z: -4.0 }, 1.5)

fn is_at(pixel: Pixel, x: F64, y: F64) -> Bool {
  pixel.x.is_near(x, 1e-9) and pixel.y.is_near(y, 1e-9)
}

test "the tower stands in the middle, with its reflection below it" {
  expect is_at(camera.project(tower_top), 100.0, 10.0)
  expect is_at(camera.project(tower_top.mirrored()), 100.0, 200.0)
}

test "the frame has four edges" {
  // Four meters ahead, it covers x from -5.2 to -1.2, and y from -3.5 to 2.5.
  for (x, y) in [(-5.19, 0.0), (-1.21, 0.0), (-3.0, 2.49), (-3.0, -3.49)] {
    expect camera.frames(Point { x, y })
  }

  for (x, y) in [(-5.21, 0.0), (-1.19, 0.0), (-3.0, 2.51), (-3.0, -3.51)] {
    expect not camera.frames(Point { x, y })
  }
}

test "nothing behind the lens is in the frame" {
  expect not camera.frames(Point { x: -4.0, y: 0.5, z: -5.0 })
  expect not camera.frames(camera.lens)
}

test "point_at undoes project" (x: i8, y: i8) {
  point = Point { x: F64(x) / 10.0, y: F64(y) / 10.0, z: 1.0 }
  expect (camera.point_at(camera.project(point), 1.0) - point).length() < 1e-9
}
