import ./outings { Outing }
import ./pose { Pose }

test "every sweet spot gives three stars, whichever way she faces" {
  for outing in Outing.all {
    plan = outing.plan()
    for tourist in Tourist.all {
      for position in sweet_spots(plan, tourist) {
        for turn in 0..12 {
          bird = Pose {
            position,
            angle: F64(turn) * 0.53,
            spread: if turn % 3 == 0 { 0.5 } else { 1.0 },
          }

          expect plan.photo(tourist, bird, false).stars() == 3
        }
      }
    }
  }
}

test "in an empty square, they fill a band above the top of the frame" {
  // Kenji's frame ends at y = 3.23, and reflects up to 4.76. She needs 0.31 m inside both.
  heights = sweet_spots(Plan {}, :kenji).map(spot => spot.y)
  expect heights.all(y => 3.53 < y < 4.46)
  expect heights.any(y => y < 3.65) and heights.any(y => y > 4.34)
}

test "a tourist who has zoomed in has none, until there's something to hide behind" {
  expect sweet_spots(Plan { zoomed_in: [:odile] }, :odile).is_empty()
  expect sweet_spots(Outing.noon.plan(), :odile).size > 40
}
