import random

import ./outings { Outing }

fn Round.steer(edit self, steering: Steering, until: Int) {
  while @tick < until { @advance(steering.wish(@swallow.position())) }
}

// Any keys, or none, or a pointer that's in her air or beyond an edge of it.
fn any_steering(edit rng: random.Rng) -> Steering {
  if rng.below(2) == 0 {
    return :push(Point { x: F64(rng.below(3) - 1), y: F64(rng.below(3) - 1) })
  }

  :toward(Point { x: 16.0 * rng.float() - 8.0, y: 8.0 * rng.float() - 1.0 })
}

test "the ghost never lies, about her way there or about the pictures" {
  outing = each(Outing.all)
  var rng = random.new(each(0..4) + 4 * Int(outing))
  var round = Round(outing.plan())
  while round.plan.first_click_after(round.tick) is some(click) {
    round.steer(any_steering(edit rng), click - 1 - rng.below(480))
    (steering, taken) = (any_steering(edit rng), round.album.size)
    ghost = foresee(round, steering) else panic("there's no ghost at tick {round.tick}")
    var path: List<Point> = [round.swallow.position()]
    while round.tick < click {
      round.steer(steering, round.tick + 1)
      path.push(round.swallow.position())
    }

    expect ghost.path == path and ghost.photos == round.album[taken..]
  }
}

test "it comes exactly two seconds before a click, and goes at the click" {
  still = Steering.push(Point {})
  var round = Round(Outing.dawn.plan())
  for (tick, is_shown) in [(839, false), (840, true), (1319, true), (1320, false), (6720, false)] {
    round.steer(still, tick)
    expect (foresee(round, still) is not none) == is_shown
  }
}
