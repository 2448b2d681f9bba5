// What the next click will catch, if the steering stays as it is.
import ./photo { Photo }
import ./round { Round }
import ./space { Point }
import ./steering { Steering }
import ./swallow { ticks_a_second }

const foresight_ticks = 2 * ticks_a_second

// The path has her place at each tick from now to the click. There are two photos for a pair.
pub data Ghost { path: List<Point>, photos: List<Photo> }

pub fn foresee(round: Round, steering: Steering) -> Ghost? {
  // There's a ghost just for the last two seconds before each click.
  claim (result is not none)
    == (any click in round.plan.clicks { 0 < click.tick - round.tick <= 480 })

  // It never lies. Left to the same steering, the round takes just these pictures at that click.
  claim if result is some(ghost)
      and round.plan.first_click_after(round.tick) is some(tick)
      and left_alone(round, steering, tick - round.tick) is some(later) {
    later.tick == tick and identical(later.album, round.album + ghost.photos)
  }

  click = try round.plan.first_click_after(round.tick)
  if click - round.tick > foresight_ticks { return none }

  var ahead = round.instant
  var path: List<Point> = [ahead.swallow.position()]
  for tick in round.tick..click {
    invariant if left_alone(round, steering, tick - round.tick) is some(real) {
      real.tick == tick
        and identical(real.plan, round.plan)
        and identical(real.instant, ahead)
        and if tick < click {
          identical(real.album, round.album)
        } else {
          identical(
            real.album,
            round.album + round.next_up().map(tourist => ahead.photo(round.plan, tourist)),
          )
        }
    }

    ahead = ahead.next(steering.wish(ahead.swallow.position()))
    path.push(ahead.swallow.position())
  }

  Ghost { path, photos: round.next_up().map(tourist => ahead.photo(round.plan, tourist)) }
}

// The round after this many ticks, with no change of steering. It's only for the claims, to which
// it's none if a tick panics.
fn left_alone(start: Round, steering: Steering, ticks: Int) -> Round? {
  if ticks <= 0 { return copy start }
  var round = try left_alone(start, steering, ticks - 1)
  round.advance(steering.wish(round.instant.swallow.position()))
  round
}
