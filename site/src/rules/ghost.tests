import random

import ./flying { fly, hands_off, pushing, toward }
import ./outings { Outing }

// Any keys, or none, or a pointer that's in her air or beyond an edge of it.
fn any_steering(edit rng: random.Rng) -> Steering {
  if rng.below(2) == 0 { return pushing(F64(rng.below(3) - 1), F64(rng.below(3) - 1)) }

  toward(16.0 * rng.float() - 8.0, 8.0 * rng.float() - 1.0)
}

test "the ghost never lies, about her way there or about the pictures" {
  outing = each(Outing.all)
  var rng = random.new(each(0..4) + 4 * Int(outing))
  var round = Round(outing.plan())
  while round.plan.first_click_after(round.tick) is some(click) {
    earlier_steering = any_steering(edit rng)
    fly(edit round, until: click - 1 - rng.below(480), steering: earlier_steering)
    (steering, taken) = (any_steering(edit rng), round.album.size)
    ghost = foresee(round, steering) else panic("there's no ghost at tick {round.tick}")
    var path: List<Point> = [round.instant.swallow.position()]
    while round.tick < click {
      fly(edit round, until: round.tick + 1, steering: steering)
      path.push(round.instant.swallow.position())
    }

    expect ghost.path == path and ghost.photos == round.album[taken..]
  }
}

test "it comes exactly two seconds before a click, and goes at the click" {
  var round = Round(Outing.dawn.plan())
  for (tick, is_shown) in [(839, false), (840, true), (1319, true), (1320, false), (6720, false)] {
    fly(edit round, until: tick)
    expect (foresee(round, hands_off) is not none) == is_shown
  }
}
