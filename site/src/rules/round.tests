import ./plan { Click }

fn round_with(clicks: [(Int, Tourist)]) -> Round {
  Round(Plan { clicks: clicks.map(((tick, tourist)) => Click { tick, tourist }) })
}

fn Round.run(edit self, ticks: Int, wish: Heading? = none) {
  for _ in 0..ticks { @advance(wish) }
}

test "a picture has the bird where she was at the shutter, and not a tick later" {
  var round = round_with([(240, :pip)])
  round.run(239)
  expect round.album.is_empty()
  round.run(100)
  [photo] = round.album else panic("one click should make one picture")
  expect photo.bird.position.x.is_near(-1.9, 1e-9) and photo.bird.position.y == 2.0
  expect photo.camera().lens.y == 0.2
}

test "clicks that come together, twice or out of order each add one picture" {
  var round = round_with([(30, :kenji), (10, :pip), (30, :odile), (10, :pip)])
  expect round.next_up() == [:pip, :pip]
  round.run(10)
  expect round.next_up() == [:kenji, :odile]
  round.run(1000)
  expect round.album.map(photo => photo.tourist) == [:pip, :pip, :kenji, :odile]
  expect round.next_up().is_empty()
}

test "each tourist counts down to their own next click" {
  var round = round_with([(120, :pip), (360, :kenji), (600, :pip)])
  round.run(120)
  expect Tourist.all.map(tourist => round.seconds_until_click(tourist))
    == [some(2.0), none, some(1.0), none]
}

test "the round ends a second and a half after the last click" {
  var round = round_with([(100, :pip), (50, :odile)])
  round.run(459)
  expect not round.is_over()
  round.run(1)
  expect round.is_over()
}

test "a skim spoils everyone's reflection, until two and a half seconds after she's left" {
  var round = round_with([])
  while not round.swallow.is_skimming() { round.advance(Heading.along(0.2, -1.0)) }
  while round.swallow.is_skimming() { round.advance(Heading.along(0.2, 1.0)) }
  round.run(598, wish: Heading.along(0.2, 1.0))
  expect Tourist.all.all(tourist => round.viewfinder(tourist).water() == :absent(:ripples))
  round.run(1)
  expect Tourist.all.all(tourist => not round.viewfinder(tourist).is_rippled)
}

test "a picture has her as she was turned at the shutter, and her wings as they were" {
  // Her wings start open, and in level flight they're narrowest 46 ticks later.
  var round = round_with([(46, :pip), (286, :pip)])
  round.run(46)
  round.run(240, wish: Heading.along(1.0, 1.0))
  [level, climbing] = round.album else panic("two clicks should make two pictures")
  expect level.bird.angle == 0.0 and level.bird.spread.is_near(0.6, 0.001)
  expect climbing.bird.angle.to_degrees().is_near(45.0, 1e-6)
}
