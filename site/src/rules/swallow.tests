import ./heading { leftward, rightward }

fn after(start: Swallow, wish: Heading?, ticks: Int) -> Swallow {
  var swallow = start
  for _ in 0..ticks { swallow.fly(wish) }
  swallow
}

test "left alone, she flies straight on at 3.1 m a second" {
  swallow = after(Swallow(-3.0, 2.0, rightward), none, ticks_a_second)
  expect swallow.x.is_near(0.1, 1e-9) and swallow.y == 2.0
}

test "a dive speeds her up, and a climb slows her down" {
  start = Swallow(0.0, 3.0, rightward)
  expect after(start, Heading.along(0.0, -1.0), 150).speed > 3.8
  expect after(start, Heading.along(0.0, 1.0), 150).speed < 2.4
}

test "turning back takes a loop that's a meter and a half across" {
  swallow = after(Swallow(0.0, 2.0, rightward), Heading.along(-1.0, 0.0001), 300)
  expect swallow.heading.x < -0.999 and swallow.y.is_near(3.5, 0.02)
}

test "she pulls out of a dive into a skim" {
  swallow = after(Swallow(-3.0, 2.0, rightward), Heading.along(0.0, -1.0), 240)
  expect swallow.is_skimming() and swallow.heading.y.abs() < 0.1
}

test "she only skims where she's both low and over the water" {
  expect Swallow(0.0, 0.49, rightward).is_skimming()
  expect not Swallow(0.0, 0.51, rightward).is_skimming()
  expect not Swallow(6.0, 0.2, rightward).is_skimming()
}

test "however she's steered, she can't linger in one place" (wishes: List<(i8, i8)>) {
  var swallow = Swallow(0.0, 3.0, rightward)
  for (x, y) in wishes {
    start = swallow.position()
    var farthest = 0.0
    for _ in 0..ticks_a_second {
      swallow.fly(Heading.along(F64(x), F64(y)))
      farthest = max(farthest, (swallow.position() - start).length())
    }

    expect farthest > 1.0
  }
}

test "told to stay on a spot, she circles it" (x: i8, y: u8) {
  spot = Point { x: F64(x) / 16.0, y: F64(y) / 36.0 - 0.5 }
  var swallow = Swallow(0.0, 3.0, rightward)
  var ticks_near = 0
  for _ in 0..8 * ticks_a_second {
    swallow.fly(Heading.along(spot.x - swallow.x, spot.y - swallow.y))
    ticks_near = if (swallow.position() - spot).length() < 0.5 { ticks_near + 1 } else { 0 }
    expect ticks_near < ticks_a_second * 3 / 4
  }
}

test "however she's steered, she turns from the edges smoothly" (wishes: List<(i8, i8)>) {
  var swallow = Swallow(0.0, 3.0, rightward)
  for (x, y) in wishes {
    for _ in 0..ticks_a_second {
      before = swallow.heading
      swallow.fly(Heading.along(F64(x), F64(y)))
      expect before.turn_to(swallow.heading).abs() < 0.031
    }
  }
}

test "told to turn back, she loops upward when she's low and downward when she's high" {
  slope = each(-0.1, 0.0, 0.1)
  (ahead, back) = each((rightward, -1.0), (leftward, 1.0))
  expect after(Swallow(0.0, 2.0, ahead), Heading.along(back, slope), 120).y > 2.5
  expect after(Swallow(0.0, 5.0, ahead), Heading.along(back, slope), 120).y < 4.5
}

test "she turns back promptly at any height" {
  start = Swallow(0.0, F64(each(3..56)) / 10.0, rightward)
  expect after(start, leftward, ticks_a_second).heading.x < -0.5
}

fn skims_within(seconds: Int, start: Swallow, wish: fn(Swallow) -> Heading?) -> Bool {
  var swallow = start
  for _ in 0..seconds * ticks_a_second {
    swallow.fly(wish(swallow))
    if swallow.is_skimming() { return true }
  }

  false
}

test "the left edge doesn't dive her into the water, left alone or with Up and Left held" {
  expect not skims_within(30, Swallow(-5.0, 2.0, leftward), _ => none)
  expect not skims_within(30, Swallow(-5.0, 5.0, leftward), _ => Heading.along(-1.0, 1.0))
}

// Level flight at 1 m or higher, with room to turn. Places are in centimeters.
data Level { x: Int, y: Int, is_rightward: Bool } where -555 <= x <= 555 and 100 <= y <= 560

fn Level.swallow(self) -> Swallow {
  Swallow(F64(@x) / 100.0, F64(@y) / 100.0, if @is_rightward { rightward } else { leftward })
}

// Every way to hold the keys that doesn't point downward.
table Keys | x: F64 | y: F64 {
  no_keys  | 0.0    | 0.0
  left     | -1.0   | 0.0
  right    | 1.0    | 0.0
  up       | 0.0    | 1.0
  up_left  | -1.0   | 1.0
  up_right | 1.0    | 1.0
}

test "she never skims while the player keeps to keys that don't point down" (start: Level) {
  for keys in Keys.all {
    expect not skims_within(30, start.swallow(), _ => Heading.along(keys.x, keys.y))
  }
}

test "nor when they're changed or let go at any moment" (start: Level, holds: List<(Keys, u8)>) {
  var swallow = start.swallow()
  for (keys, ticks) in holds {
    for _ in 0..3 * Int(ticks) {
      swallow.fly(Heading.along(keys.x, keys.y))
      expect not swallow.is_skimming()
    }

    expect not skims_within(4, swallow, _ => none)
  }
}

test "nor while the pointer rests beyond a side, 2.5 m up or more" (start: Level, out: u8, up: u8) {
  for side in [-1.0, 1.0] {
    (x, y) = (side * (reach + F64(out) / 50.0), 2.5 + F64(up) / 50.0)
    expect not skims_within(30, start.swallow(), bird => Heading.along(x - bird.x, y - bird.y))
  }
}

test "nor when the pointer turns her downward, too near a side to come all the way round" {
  start = Swallow(-5.94, 3.18, rightward)
  expect not skims_within(30, start, bird => Heading.along(-6.55 - bird.x, 2.5 - bird.y))
}

test "left alone, she loops back from a side and flies level, no lower than 1 m" (start: Level) {
  var swallow = start.swallow(), crossings = 0
  for _ in 0..20 * ticks_a_second {
    was_on_left = swallow.x < 0.0
    swallow.fly(none)
    expect swallow.y > 0.999
    if swallow.x.abs() < 5.0 { expect swallow.heading.y.abs() < 1e-9 }
    if was_on_left != (swallow.x < 0.0) { crossings += 1 }
  }

  expect crossings >= 4
}

test "a dive that the player began ends in a skim, even if they let go" {
  diving = after(Swallow(-3.0, 4.0, rightward), Heading.along(0.0, -1.0), 60)
  expect skims_within(2, diving, _ => none)
}

test "the player can take her out of a side's loop" {
  looping = after(Swallow(-5.0, 2.0, leftward), none, 100)
  expect looping.is_looping_back
  expect after(looping, Heading.along(0.0, 1.0), 200).heading.y > 0.999
}

test "a player who steers her down skims, even against a side" (start: Level) {
  for across in [-1.0, 0.0, 1.0] {
    expect skims_within(15, start.swallow(), _ => Heading.along(across, -1.0))
  }
}
