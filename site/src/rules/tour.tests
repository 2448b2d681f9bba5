import ./plan { Plan }
import ./tourists { Tourist }

test "her tour shows everyone a perfect picture, and never ripples the water" {
  var round = Round(Plan {}), delighted = Set<Tourist>()
  for _ in 0..30 * ticks_a_second {
    round.advance(wish(round))
    expect not round.is_rippled()
    for tourist in Tourist.all {
      if round.viewfinder(tourist).stars() == 3 { delighted.add(tourist) }
    }
  }

  expect delighted.size == 4
}
