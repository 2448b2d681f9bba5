// Whether a picture missed its three stars by being a little too soon or too late.
import ./flight { Flight }
import ./photo { Photo, most_stars }
import ./plan { Click, Plan }
import ./round { Round }
import ./swallow { ticks_a_second }

const farthest_ticks = ticks_a_second

// She was where she should have been this many ticks before the click, or after it.
pub type Miss = early(ticks: Int) | late(ticks: Int)

// A picture, with the tick of its click and its miss, if it has one.
pub data Shot { photo: Photo, tick: Int, miss: Miss? }

// The pictures of a round that's over, in the album's order.
pub fn shots(round: Round, flight: Flight) -> List<Shot> {
  claim identical(result.map(shot => shot.photo), round.album)

  List.filled_by(round.album.size, i => {
    click = round.plan.clicks[i]
    Shot { photo: round.album[i], tick: click.tick, miss: miss(round.plan, flight, click) }
  })
}

fn miss(plan: Plan, flight: Flight, click: Click) -> Miss? {
  // A picture that has three stars is neither early nor late, and nor is one with no chance of
  // them within a second.
  claim (result is none)
    == (was_perfect(plan, flight, click, 0)
      or (every offset in -240..=240 { not was_perfect(plan, flight, click, offset) }))

  // Otherwise it names the nearest chance, and the earlier on a tie.
  claim if result is some(:early(ticks)) {
    1 <= ticks <= 240
      and was_perfect(plan, flight, click, -ticks)
      and (every offset in 1 - ticks..ticks { not was_perfect(plan, flight, click, offset) })
  }

  claim if result is some(:late(ticks)) {
    1 <= ticks <= 240
      and was_perfect(plan, flight, click, ticks)
      and (every offset in -ticks..ticks { not was_perfect(plan, flight, click, offset) })
  }

  if was_perfect(plan, flight, click, 0) { return none }
  for ticks in 1..=farthest_ticks {
    if was_perfect(plan, flight, click, -ticks) { return Miss.early(ticks) }
    if was_perfect(plan, flight, click, ticks) { return Miss.late(ticks) }
  }

  none
}

// Whether the picture would have had three stars, had the click come this many ticks later.
fn was_perfect(plan: Plan, flight: Flight, click: Click, offset: Int) -> Bool {
  instant = flight.at(click.tick + offset) else return false
  instant.photo(plan, click.tourist).stars() == most_stars
}
