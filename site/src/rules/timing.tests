import random

import ./heading { Heading }
import ./flying { record_flight }
import ./outings { Outing }
import ./space { Point }
import ./tourists { Tourist }

fn unsteered_shots(plan: Plan) -> List<Shot> {
  var round = Round(plan)
  flight = record_flight(edit round)
  shots(round, flight)
}

test "in First light, the third picture is late and the fifth early" {
  taken = unsteered_shots(Outing.dawn.plan())
  expect taken.map(shot => shot.photo.stars()) == [3, 2, 0, 0, 2, 0]
  expect taken.map(shot => shot.miss) == [none, none, some(:late(220)), none, some(:early(5)), none]
}

test "a chance counts up to a second away, and no farther" {
  // Pip's chance in First light opens 220 ticks after his click, and Marisol's closes 5 before
  // hers.
  (opens, closes) = (3480 + 220, 5640 - 5)
  clicks = [
    (opens - 241, Tourist.pip),
    (opens - 240, Tourist.pip),
    (opens - 1, Tourist.pip),
    (opens, Tourist.pip),
    (closes + 240, Tourist.marisol),
    (closes + 241, Tourist.marisol),
  ]
  expect unsteered_shots(Plan { clicks: clicks.map(((tick, tourist)) => Click { tick, tourist }) })
      .map(shot => shot.miss)
    == [none, some(:late(240)), some(:late(1)), none, some(:early(240)), none]
}

// The plain way: every tick at which the tourist's viewfinder had three stars, sorted by nearness.
fn plain_miss(chances: [Int], click: Int) -> Miss? {
  near = chances.filter(tick => (tick - click).abs() <= 240)
  nearest = try near.sorted_by(tick => ((tick - click).abs(), tick)).first()
  if nearest == click { return none }
  if nearest < click { Miss.early(click - nearest) } else { Miss.late(nearest - click) }
}

test "each miss is the nearest chance that its viewfinder showed, whatever the steering" {
  set_time_limit(120s)
  outing = each(Outing.all)
  var rng = random.new(Int(outing)), target = Point {}
  var round = Round(outing.plan()), flight = Flight(round)
  var chances = Tourist.all.map(_ => List<Int>())
  while not round.is_over() {
    if round.tick % 300 == 0 {
      target = Point { x: 8.0 * rng.float() - 4.0, y: 0.8 + 4.0 * rng.float() }
    }

    round.advance(
      Heading.along(target.x - round.instant.swallow.x, target.y - round.instant.swallow.y)
    )
    flight.follow(round)
    for tourist in Tourist.all {
      if round.viewfinder(tourist).stars() == 3 { chances[Int(tourist)].push(round.tick) }
    }
  }

  misses = shots(round, flight).map(shot => shot.miss)
  expect misses
    == round.plan.clicks.map(click => plain_miss(chances[Int(click.tourist)], click.tick))
  expect misses.any(found => found is not none)
}

test "halfway between two chances, the earlier is taken" {
  // Circling under a pointer, she passes through Kenji's patch again and again.
  var round = Round(Plan {}), flight = Flight(round), chances = List<Int>()
  for _ in 0..3000 {
    round.advance(Heading.along(1.0 - round.instant.swallow.x, 3.0 - round.instant.swallow.y))
    flight.follow(round)
    if round.viewfinder(:kenji).stars() == 3 { chances.push(round.tick) }
  }

  var ties = 0
  for i in 1..chances.size {
    gap = chances[i] - chances[i - 1]
    if gap % 2 == 1 or gap > 480 { continue }
    ties += 1
    halfway = chances[i] - gap / 2
    expect miss(round.plan, flight, Click { tick: halfway, tourist: :kenji })
      == some(:early(gap / 2))
    expect miss(round.plan, flight, Click { tick: halfway + 1, tourist: :kenji })
      == some(:late(gap / 2 - 1))
  }

  expect ties > 0
}
