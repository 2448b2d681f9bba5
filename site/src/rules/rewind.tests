import random

import ./ghost { foresee }
import ./flying { record_flight }
import ./outings { Outing }
import ./practice { Start }
import ./space { Point }
import ./steering { Steering }
import ./wake { Wake }

test "it goes back two seconds, but not beyond the take-off or a picture" {
  // First light's first click is at tick 1320, and its last at 6720.
  (from, to, pictures) = each(
    (0, 0, 0),
    (479, 0, 0),
    (481, 1, 0),
    (1319, 839, 0),
    (1320, 1320, 1),
    (1321, 1320, 1),
    (1799, 1320, 1),
    (1800, 1320, 1),
    (1801, 1321, 1),
    (7079, 6720, 6),
  )
  var round = Round(Outing.dawn.plan())
  var flight = record_flight(edit round, until: from)
  go_back(edit round, edit flight)
  expect round.tick == to and round.album.size == pictures
  expect flight.at(to) == round.instant and flight.at(to + 1) is none
}

// The plain way is to keep a copy of everything at every tick, and to step back through those.
data Snapshot { round: Round, wake: Wake }

fn step_back(edit history: List<Snapshot>) {
  for _ in 0..480 {
    [.., before, now] = history else return
    if before.round.album != now.round.album { return }
    history.truncate(history.size - 1)
  }
}

// Flies to the end with random keys, going back now and then, and gives the flight that's left.
fn fly_fitfully(start: Round, first_wake: Wake, edit rng: random.Rng) -> Flight {
  var round = start, wake = first_wake, flight = Flight(round, wake: wake)
  var history: List<Snapshot> = [Snapshot { round, wake }]
  var times_left = 12
  while not round.is_over() {
    steering = Steering.push(Point { x: F64(rng.below(3) - 1), y: F64(rng.below(3) - 1) })
    (ghost, taken) = (foresee(round, steering), round.album.size)
    for _ in 0..rng.below(500) {
      round.advance(steering.wish(round.instant.swallow.position()))
      flight.follow(round)
      wake.follow(round.instant.swallow, round.tick)
      history.push(Snapshot { round, wake })
    }

    if ghost is some(seen) and round.album.size > taken {
      expect round.album[taken..] == seen.photos
    }

    while times_left > 0 and rng.below(4) == 0 {
      times_left -= 1
      go_back(edit round, edit flight)
      wake = flight.wake_at(round.tick)
      step_back(edit history)
      expect Snapshot { round, wake } == history[history.size - 1]

      // The page shows no ghost while she's held, and none is due yet anyway.
      expect foresee(round, steering) is none
    }
  }

  // It's as if she had flown only what was kept.
  var straight = Flight(start, wake: first_wake)
  for snapshot in history[1..] { straight.follow(snapshot.round) }
  expect flight == straight and round.album.size == round.plan.clicks.size
  flight
}

test "in a round or a practice, it puts everything just as it was, and forgets the rest" {
  set_time_limit(120s)
  outing = each(Outing.all)
  var rng = random.new(each(0..3) + 3 * Int(outing))
  plan = outing.plan()
  flight = fly_fitfully(Round(plan), Wake(), edit rng)
  for click in plan.clicks {
    start = Start(plan, flight, click.tick)
    _ = fly_fitfully(start.round, start.wake, edit rng)
  }
}
