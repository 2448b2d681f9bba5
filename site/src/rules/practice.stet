// Another go at one click of a round that's over, from three seconds before it.
import ./flight { Flight }
import ./heading { Heading }
import ./plan { Plan }
import ./round { Round }
import ./swallow { ticks_a_second }
import ./wake { Wake }

const run_up_ticks = 3 * ticks_a_second

// Where each try begins. It's a round of its own, so the album that it came from is left alone.
pub data Start { round: Round, wake: Wake }

pub fn Start.new(plan: Plan, flight: Flight, click_tick: Int) -> Start {
  // It's three seconds before the click, with her and the water exactly as they were.
  claim result.round.tick == click_tick - 720
  claim identical(flight.at(click_tick - 720), some(result.round.instant))

  // Only that click comes, or both of a pair, with the same props and frames.
  claim identical(result.round.plan, Plan {
    ..plan,
    clicks: plan.clicks.filter(click => click.tick == click_tick),
  })

  tick = click_tick - run_up_ticks
  instant = flight.at(tick) else panic("a click comes at least three seconds into its flight")
  clicks = plan.clicks.filter(click => click.tick == click_tick)
  Start { round: Round.resumed(Plan { ..plan, clicks }, tick, instant), wake: flight.wake_at(tick) }
}

// A practice that's steered as its round was gives the very same pictures. Nothing calls this: it
// flies any round through the three seconds before a click, beside the practice of that click.
pub fn gives_the_same_pictures(
  take round: Round,
  flight: Flight,
  wishes: [Heading?],
) -> ProofOnly<Bool> {
  proved require wishes.size == 720 and identical(flight.at(round.tick), some(round.instant))
  claim result

  (plan, first_tick) = (copy round.plan, round.tick)
  var real = round, again = Start(plan, flight, first_tick + 720).round
  spec its_plan = again.plan
  for i in 0..719 {
    invariant real.tick == first_tick + i and again.tick == real.tick
    invariant identical(real.plan, plan) and identical(again.plan, its_plan)
    invariant identical(again.instant, real.instant) and again.album.is_empty()

    real.advance(wishes[i])
    again.advance(wishes[i])
  }

  spec earlier = real.album
  real.advance(wishes[719])
  again.advance(wishes[719])
  proof_only(identical(real.album, earlier + again.album))
}
