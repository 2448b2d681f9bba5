// A flight as it was really flown, tick by tick.
import ./instant { Instant }
import ./round { Round }
import ./wake { Wake }

pub type Flight { pub readonly first_tick: Size, first_wake: Wake, instants: List<Instant> }

// It begins with the round as it is now. One that's taken up partway already has a wake.
pub fn Flight.new(round: Round, wake: Wake = Wake()) -> Flight {
  claim identical(result.at(round.tick), some(round.instant))

  Flight { first_tick: round.tick, first_wake: wake, instants: [round.instant] }
}

// This has to be called after each of the round's ticks.
pub fn Flight.follow(edit self, round: Round) {
  require round.tick == @first_tick + @instants.size

  // The round's instant is kept under its own tick, and no other tick's changes.
  claim identical(@at(round.tick), some(round.instant))
  claim every tick: Int {
    tick == round.tick or identical(@at(tick), (old self).at(tick))
  }

  @instants.push(round.instant)
}

pub fn Flight.forget_after(edit self, last_tick: Int) {
  require last_tick >= @first_tick

  @instants.truncate(last_tick - @first_tick + 1)
}

// Returns none for a tick that wasn't flown.
pub fn Flight.at(self, tick: Int) -> Instant? {
  if tick < @first_tick { return none }
  try @instants.get(tick - @first_tick)
}

// Her trail and the rings on the water, as they were at a tick that was flown.
pub fn Flight.wake_at(self, until: Int) -> Wake {
  var wake = @first_wake
  for tick in @first_tick + 1..=until { wake.follow(@instants[tick - @first_tick].swallow, tick) }

  wake
}
