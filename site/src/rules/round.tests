import ./flying { fly, pushing }
import ./plan { Click }

fn round_with(clicks: [(Int, Tourist)]) -> Round {
  Round(Plan { clicks: clicks.map(((tick, tourist)) => Click { tick, tourist }) })
}

test "a picture has the bird where she was at the shutter, and not a tick later" {
  var round = round_with([(240, :pip)])
  fly(edit round, until: 239)
  expect round.album.is_empty()
  fly(edit round, until: 339)
  [photo] = round.album else panic("one click should make one picture")
  expect photo.bird.position.x.is_near(-1.9, 1e-9) and photo.bird.position.y == 2.0
  expect photo.camera().lens.y == 0.2
}

test "clicks that come together, twice or out of order each add one picture" {
  var round = round_with([(30, :kenji), (10, :pip), (30, :odile), (10, :pip)])
  expect round.next_up() == [:pip, :pip]
  fly(edit round, until: 10)
  expect round.next_up() == [:kenji, :odile]
  fly(edit round, until: 1010)
  expect round.album.map(photo => photo.tourist) == [:pip, :pip, :kenji, :odile]
  expect round.next_up().is_empty()
}

test "each tourist counts down to their own next click" {
  var round = round_with([(120, :pip), (360, :kenji), (600, :pip)])
  fly(edit round, until: 120)
  expect Tourist.all.map(tourist => round.seconds_until_click(tourist))
    == [some(2.0), none, some(1.0), none]
}

test "the round ends a second and a half after the last click" {
  var round = round_with([(100, :pip), (50, :odile)])
  fly(edit round, until: 459)
  expect not round.is_over()
  fly(edit round, until: 460)
  expect round.is_over()
}

test "a skim spoils everyone's reflection, until two and a half seconds after she's left" {
  var round = round_with([])
  while not round.instant.swallow.is_skimming() { round.advance(Heading.along(0.2, -1.0)) }
  while round.instant.swallow.is_skimming() { round.advance(Heading.along(0.2, 1.0)) }
  fly(edit round, until: round.tick + 598, steering: pushing(0.2, 1.0))
  expect Tourist.all.all(tourist => round.viewfinder(tourist).water() == :absent(:ripples))
  fly(edit round, until: round.tick + 1)
  expect Tourist.all.all(tourist => not round.viewfinder(tourist).is_rippled)
}

test "a picture has her as she was turned at the shutter, and her wings as they were" {
  // Her wings start open, and in level flight they're narrowest 46 ticks later.
  var round = round_with([(46, :pip), (286, :pip)])
  fly(edit round, until: 46)
  fly(edit round, until: 286, steering: pushing(1.0, 1.0))
  [level, climbing] = round.album else panic("two clicks should make two pictures")
  expect level.bird.angle == 0.0 and level.bird.spread.is_near(0.6, 0.001)
  expect climbing.bird.angle.to_degrees().is_near(45.0, 1e-6)
}
