// What the next click will catch, if the steering stays as it is.
import ./photo { Photo }
import ./round { Round }
import ./space { Point }
import ./steering { Steering }
import ./swallow { ticks_a_second }

const foresight_ticks = 2 * ticks_a_second

// The path has her place at each tick from now to the click. There are two photos for a pair.
pub data Ghost { path: List<Point>, photos: List<Photo> }

pub fn foresee(round: Round, steering: Steering) -> Ghost? {
  // There's a ghost just for the last two seconds before each click.
  claim (result is not none)
    == (any click in round.plan.clicks { 0 < click.tick - round.tick <= 480 })

  click = try round.plan.first_click_after(round.tick)
  if click - round.tick > foresight_ticks { return none }

  var ahead = round.instant()
  var path: List<Point> = [ahead.swallow.position()]
  for _ in round.tick..click {
    ahead = ahead.next(steering.wish(ahead.swallow.position()))
    path.push(ahead.swallow.position())
  }

  Ghost { path, photos: round.next_up().map(tourist => ahead.photo(round.plan, tourist)) }
}
