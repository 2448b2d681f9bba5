// From here, a meter at z = 0 is 50 wide in the picture.
const viewer = Camera {
  lens: Point { y: 1.0, z: -4.0 },
  zoom: 200.0,
  ahead: Pixel { x: 100.0, y: 100.0 },
}

test "a card's reflection is upside down, and as far below the water as it is above" {
  anchor = Point { x: 1.0, y: 2.0 }
  expect card(viewer, anchor) == "translate(150.0 50.0) scale(0.5000 0.5000)"
  expect card(viewer, anchor, is_mirrored: true) == "translate(150.0 250.0) scale(0.5000 -0.5000)"
}

test "an outline is cut where it passes the lens" {
  triangle = [Point { z: 2.0 }, Point { x: 2.0, z: -2.0 }, Point { x: -2.0, z: -2.0 }]
  expect part_beyond(triangle, 0.0) == [Point { z: 2.0 }, Point { x: 1.0 }, Point { x: -1.0 }]
}
