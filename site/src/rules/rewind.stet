// Going back two seconds, for a run-up to the next click.
import ./flight { Flight }
import ./round { Round }
import ./swallow { ticks_a_second }

const rewind_ticks = 2 * ticks_a_second

// The flight has to be the round's own, kept up to this tick.
pub fn go_back(edit round: Round, edit flight: Flight) {
  tick = click_in_the_way(round) else max(round.tick - rewind_ticks, flight.first_tick)
  round.return_to(tick, flight.at(tick) else panic("a flight has each tick since its first"))
  flight.forget_after(tick)
}

// The tick of the last click, if it came less than two seconds ago.
pub fn click_in_the_way(round: Round) -> Int? {
  ticks = round.plan.clicks.map(click => click.tick)
  ticks.filter(tick => round.tick - rewind_ticks < tick <= round.tick).max()
}
