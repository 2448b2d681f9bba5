// Another go at one click of a round that's over, from three seconds before it.
import ./flight { Flight }
import ./plan { Plan }
import ./round { Round }
import ./swallow { ticks_a_second }
import ./wake { Wake }

const run_up_ticks = 3 * ticks_a_second

// Where each try begins. It's a round of its own, so the album that it came from is left alone.
pub data Start { round: Round, wake: Wake }

pub fn Start.new(plan: Plan, flight: Flight, click_tick: Int) -> Start {
  // It's three seconds before the click, with her and the water exactly as they were.
  claim result.round.tick == click_tick - 720
  claim identical(flight.at(click_tick - 720), some(result.round.instant()))

  // Only that click comes, or both of a pair, with the same props and frames.
  claim identical(result.round.plan, Plan {
    ..plan,
    clicks: plan.clicks.filter(click => click.tick == click_tick),
  })

  tick = click_tick - run_up_ticks
  instant = flight.at(tick) else panic("a click comes at least three seconds into its flight")
  clicks = plan.clicks.filter(click => click.tick == click_tick)
  Start {
    round: Round.resumed(Plan { ..plan, clicks }, tick, instant),
    wake: wake_at(flight, tick),
  }
}

fn wake_at(flight: Flight, until: Int) -> Wake {
  var wake = Wake()
  for tick in 1..=until {
    if flight.at(tick) is some(instant) { wake.follow(instant.swallow, tick) }
  }

  wake
}
