// It reaches from 0 to 4 across, and from 1 to 3 up.
fn sample(kind: Kind) -> Prop {
  Prop { kind, middle: Point { x: 2.0, y: 2.0, z: -2.0 }, width: 4.0, height: 2.0 }
}

test "a sign has four corners, an umbrella has the lower two, and a balloon has none" {
  corners = [(0.1, 1.1), (3.9, 1.1), (0.1, 2.9), (3.9, 2.9)]
  expect corners.map(((x, y)) => sample(:sign).covers(x, y)) == [true, true, true, true]
  expect corners.map(((x, y)) => sample(:umbrella).covers(x, y)) == [true, true, false, false]
  expect corners.map(((x, y)) => sample(:balloon).covers(x, y)) == [false, false, false, false]
}

test "every prop is as tall and as wide as it says" (kind: Kind) {
  prop = sample(kind)
  expect prop.covers(2.0, 1.01) and prop.covers(2.0, 2.99)
  expect not prop.covers(2.0, 0.99) and not prop.covers(2.0, 3.01)
  expect not prop.covers(-0.01, 2.0) and not prop.covers(4.01, 2.0)
}

test "a prop only cuts a line that passes through it" {
  sign = sample(:sign)
  near = Point { x: 2.0, y: 0.0, z: -4.0 }
  expect sign.cuts(near, Point { x: 2.0, y: 5.9 })
  expect not sign.cuts(near, Point { x: 2.0, y: 6.1 })
  expect not sign.cuts(near, Point { x: 2.0, y: 2.0, z: -2.1 })
  expect not sign.cuts(Point { x: 2.0, y: 2.0, z: -1.9 }, Point { x: 2.0, y: 2.0 })
}
