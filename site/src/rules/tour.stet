// The figure of eight that she flies by herself, until the player takes over.
import ./heading { Heading }
import ./round { Round }
import ./swallow { ticks_a_second }

pub fn wish(round: Round) -> Heading? {
  lap = 0.7 * F64(round.tick) / F64(ticks_a_second)
  (x, y) = (5.0 * lap.sin(), 3.7 - 0.8 * (2.0 * lap).sin())
  Heading.along(x - round.instant.swallow.x, y - round.instant.swallow.y)
}
