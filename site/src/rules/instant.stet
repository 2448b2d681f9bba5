// Her and the water at one tick. That's all that a picture or the rest of her flight depends on, so
// an instant can be flown on, or kept for later, apart from its round.
import ./heading { Heading }
import ./photo { Photo }
import ./plan { Plan }
import ./swallow { Swallow, ticks_a_second }
import ./tourists { Tourist }

// How long the water takes to calm after a skim.
pub const ripple_ticks = 5 * ticks_a_second / 2
claim F64(ripple_ticks) / F64(ticks_a_second) == 2.5

pub data Instant { swallow: Swallow, ticks_until_calm: Int }
  where 0 <= ticks_until_calm <= ripple_ticks

// The instant that comes a tick later.
pub fn Instant.next(self, wish: Heading?) -> Instant {
  var swallow = @swallow
  swallow.fly(wish)
  Instant {
    swallow,
    ticks_until_calm: if swallow.is_skimming() {
      ripple_ticks
    } else {
      max(@ticks_until_calm - 1, 0)
    },
  }
}

pub fn Instant.photo(self, plan: Plan, tourist: Tourist) -> Photo {
  plan.photo(tourist, @swallow.pose(), @ticks_until_calm > 0)
}
