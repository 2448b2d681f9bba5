import random

import ./flying { fly }
import ./round { Round }
import ./sight { direct_hindrance, reflected_hindrance }
import ./space { tower_top }
import ./sweet_spots { sweet_spots }

test "no prop hides the tower's tip or its reflection" (outing: Outing, tourist: Tourist) {
  plan = outing.plan()
  camera = tourist.camera(plan.framing(tourist))
  expect direct_hindrance(camera, plan.props, tower_top) is none
  expect reflected_hindrance(camera, plan.props, false, tower_top) is none
}

// The page draws every prop over her, and its reflection under the ground.
test "every prop stands clear of the water, between the tourists and her" {
  for prop in Outing.all.flat_map(outing => outing.plan().props) {
    expect prop.width > 0.0 and prop.height > 0.0 and prop.middle.y > prop.height / 2.0
    expect Tourist.all.all(tourist => tourist.z < prop.middle.z < 0.0)
  }
}

// The page pairs each click with the picture that has the same place in the album.
test "the clicks are listed in order" (outing: Outing) {
  ticks = outing.plan().clicks.map(click => click.tick)
  expect ticks == ticks.sorted()
}

test "everyone gets a turn" (outing: Outing, tourist: Tourist) {
  expect outing.plan().clicks.any(click => click.tourist == tourist)
}

test "those who click together share plenty of sweet spots" {
  for outing in Outing.all {
    plan = outing.plan()
    for click in plan.clicks {
      var shared = sweet_spots(plan, click.tourist)
      for other in plan.first_to_click_after(click.tick - 1) {
        theirs = sweet_spots(plan, other)
        shared.retain(spot => theirs.has(spot))
      }

      expect shared.size >= 40
    }
  }
}

// Flies to the next click as a player might: off on a detour, and then straight for a sweet spot.
fn attempt(start: Round, spots: [Point], edit rng: random.Rng) -> Round {
  detour = Point { x: rng.float() * 12.0 - 6.0, y: 1.0 + rng.float() * 4.0 }
  goal = rng.choice(spots) else panic("a tourist has no sweet spot")
  var round = start
  fly(edit round, until: start.tick + rng.below(2 * ticks_a_second), steering: :toward(detour))
  fly(edit round, until: start.plan.first_click_after(start.tick), steering: :toward(goal))
  round
}

fn fly_to_perfect_picture(start: Round, tourist: Tourist, edit rng: random.Rng) -> Round {
  spots = sweet_spots(start.plan, tourist)
  for _ in 0..100 {
    flown = attempt(start, spots, edit rng)
    if flown.stars() == 3 * flown.album.size and not flown.is_rippled() { return flown }
  }

  panic("picture {start.album.size + 1} seems to be out of reach")
}

test "every outing can be flown perfectly" {
  var rng = random.new(1)
  for outing in Outing.all {
    var round = Round(outing.plan())
    while round.next_up().first() is some(tourist) {
      round = fly_to_perfect_picture(round, tourist, edit rng)
    }

    expect round.stars() == outing.plan().possible_stars()
  }
}

fn close_pictures(outing: Outing) -> List<Tourist> {
  var round = Round(outing.plan())
  fly(edit round)
  Tourist.all.filter(
    tourist => round.album.any(photo => photo.tourist == tourist and photo.framing == :close)
  )
}

test "the album has close pictures from just those who have zoomed in" {
  expect close_pictures(:dawn).is_empty() and close_pictures(:morning).is_empty()
  expect close_pictures(:noon) == [:odile, :kenji]
  expect close_pictures(:evening) == [:odile]
  expect close_pictures(:dusk) == [:odile, :marisol]
}
