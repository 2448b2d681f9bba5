import ./heading { rightward }

test "the lightest touch makes a splash, and no mark lasts" {
  var wake = Wake()
  wake.follow(Swallow(1.0, 0.4, rightward), 7)
  expect wake.splashes == [Splash { tick: 7, x: 1.0 }]
  for tick in 8..1000 { wake.follow(Swallow(1.0, 3.0, rightward), tick) }
  expect wake.splashes.is_empty() and wake.trail.size == trail_points
}
