import random

import ./outings { Outing }

test "steered as its round was, a practice of any click gives the very same pictures" {
  outing = each(Outing.all)
  var rng = random.new(each(0..3) + 3 * Int(outing))
  var round = Round(outing.plan()), flight = Flight(round), wake = Wake()

  // These have an entry for each tick. Some of the wishes are dives, which ripple the water.
  var wishes = List<Heading?>(), wakes: List<Wake> = [wake], wish: Heading? = none
  while not round.is_over() {
    if rng.below(150) == 0 {
      wish = Heading.along(F64(rng.below(3) - 1), F64(rng.below(3) - 1))
    }

    round.advance(wish)
    flight.follow(round)
    wake.follow(round.instant.swallow, round.tick)
    wishes.push(wish)
    wakes.push(wake)
  }

  clicks = round.plan.clicks
  for click in clicks {
    start = Start(round.plan, flight, click.tick)
    expect start.wake == wakes[click.tick - 720]
    var again = start.round, its_flight = Flight(again, wake: start.wake)
    while not again.is_over() {
      again.advance(wishes[again.tick])
      its_flight.follow(again)
    }

    for ticks in [720, 719, 650, 300, 0] {
      expect its_flight.wake_at(click.tick - ticks) == wakes[click.tick - ticks]
    }

    first = clicks.count(other => other.tick < click.tick)
    expect again.album == round.album[first..clicks.count(other => other.tick <= click.tick)]
    expect again.tick == click.tick + 360
  }
}
