// Going back two seconds, for a run-up to the next click.
import ./flight { Flight }
import ./heading { Heading }
import ./round { Round }
import ./swallow { ticks_a_second }

const rewind_ticks = 2 * ticks_a_second

// The flight has to be the round's own, kept up to this tick.
pub fn go_back(edit round: Round, edit flight: Flight) {
  // It goes back two seconds, and stops short only at the start of the flight or at a click.
  claim max(old round.tick - 480, flight.first_tick) <= round.tick <= old round.tick
  claim round.tick == old round.tick - 480
    or round.tick == flight.first_tick
    or (any click in round.plan.clicks { click.tick == round.tick })

  // She and the water are just as the flight kept them.
  claim identical(some(round.instant), (old flight).at(round.tick))

  // No picture is lost or changed, and no click that has come will come again.
  claim identical(round.album, old round.album) and identical(round.plan, old round.plan)
  claim every click in round.plan.clicks {
    (click.tick <= round.tick) == (click.tick <= old round.tick)
  }

  // The stretch that was given up is forgotten, and nothing else is.
  claim every tick: Int {
    if tick <= round.tick {
      identical(flight.at(tick), (old flight).at(tick))
    } else {
      flight.at(tick) is none
    }
  }

  earlier = click_in_the_way(round) else max(round.tick - rewind_ticks, flight.first_tick)
  round.return_to(earlier, flight.at(earlier) else panic("a flight has each tick since its first"))
  flight.forget_after(earlier)
}

// The tick of the last click, if it came less than two seconds ago.
pub fn click_in_the_way(round: Round) -> Int? {
  ticks = round.plan.clicks.map(click => click.tick)
  ticks.filter(tick => round.tick - rewind_ticks < tick <= round.tick).max()
}

// Going back gives the very round that there was at that tick, so steered as before, she flies just
// as before. Nothing calls this: it flies any round on for any time, and then goes back.
pub fn gives_the_same_round(
  take round: Round,
  take flight: Flight,
  wishes: [Heading?],
) -> ProofOnly<Bool> {
  proved require identical(flight.at(round.tick), some(round.instant))
  claim result

  spec then = round
  for wish in wishes {
    invariant round.tick >= then.tick and identical(round.plan, then.plan)
    invariant identical(flight.at(then.tick), some(then.instant))
    invariant round.album.size >= then.album.size
      and identical(round.album[..then.album.size], then.album)

    round.advance(wish)
    flight.follow(round)
  }

  go_back(edit round, edit flight)
  proof_only(round.tick != then.tick or identical(round, then))
}
