test "a heading's angle points along it" (x: i8, y: i8) {
  heading = Heading.along(F64(x), F64(y)) else return
  expect heading.angle().cos().is_near(heading.x, 1e-9)
  expect heading.angle().sin().is_near(heading.y, 1e-9)
}
