test "the rim that's drawn is where the water ends" {
  for point in rim() {
    expect is_below(middle.toward(point, 0.999))
    expect not is_below(middle.toward(point, 1.001))
  }
}

test "a point's height makes no difference" {
  expect is_below(Point { y: 4.0 })
  expect not is_below(Point { x: 6.0, y: 4.0 })
}
