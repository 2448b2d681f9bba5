// Flying a round by the rules alone, for the tests of the rules and of the page.
import ./flight { Flight }
import ./heading { Heading }
import ./pace { Pace }
import ./round { Round }
import ./space { Point }
import ./steering { Steering }

pub const hands_off = Steering.push(Point {})

pub fn pushing(x: F64, y: F64) -> Steering { :push(Point { x, y }) }
pub fn toward(x: F64, y: F64) -> Steering { :toward(Point { x, y }) }

// Flies on until a tick, or else until the round is over. It doesn't call `Steering.wish`, since
// the page and the ghost do, and they're compared with this.
pub fn fly(edit round: Round, until: Int? = none, steering: Steering = hands_off) {
  while not has_reached(round, until) {
    round.advance(match steering {
      :push(push) => Heading.along(push.x, push.y)
      :toward(target) =>
        Heading.along(target.x - round.instant.swallow.x, target.y - round.instant.swallow.y)
    })
  }
}

// The same with no steering, but it gives the record of that stretch.
pub fn record_flight(edit round: Round, until: Int? = none) -> Flight {
  var flight = Flight(round)
  while not has_reached(round, until) {
    fly(edit round, until: round.tick + 1)
    flight.follow(round)
  }

  flight
}

fn has_reached(round: Round, until: Int?) -> Bool {
  if until is some(tick) { round.tick >= tick } else { round.is_over() }
}

// The tick that a page is at after this many frames, at ten a second.
pub fn tick_after(frames: Int) -> Int {
  var pace = Pace(), tick = 0
  for _ in 0..frames { tick += pace.ticks_for(100.0) }
  tick
}
