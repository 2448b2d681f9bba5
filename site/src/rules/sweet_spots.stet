// The places where a tourist would get a perfect picture, whichever way the swallow was facing.
// They are found by asking the same lines of sight that judge the pictures.
import math { tau }

import ./camera { Camera }
import ./plan { Plan }
import ./pose
import ./props { Prop }
import ./sight { direct_hindrance, reflected_hindrance }
import ./space { Point }
import ./swallow { ceiling, reach, skim_height }
import ./tourists { Tourist }

const spacing = 0.11
const ring_points = 16

// Her middle, and a ring that just takes in the whole of her.
const surroundings: List<Point> = [Point {}] + List.filled_by(ring_points, i => {
  angle = tau * F64(i) / F64(ring_points)
  Point { x: angle.cos(), y: angle.sin() } * (pose.radius + 0.01)
})

// They're listed row by row, from the lowest.
pub fn sweet_spots(plan: Plan, tourist: Tourist) -> List<Point> {
  camera = tourist.camera(plan.framing(tourist))
  grid().filter(
    spot => surroundings.all(offset => is_only_reflected(camera, plan.props, spot + offset))
  )
}

// The places that serve all of these tourists at once.
pub fn shared_spots(plan: Plan, tourists: [Tourist]) -> List<Point> {
  theirs = tourists.map(tourist => sweet_spots(plan, tourist))
  theirs[0].filter(spot => theirs[1..].all(spots => spots.has(spot)))
}

fn is_only_reflected(camera: Camera, props: [Prop], point: Point) -> Bool {
  direct_hindrance(camera, props, point) is not none
    and reflected_hindrance(camera, props, false, point) is none
}

// The air where she can fly without skimming, in rows that are staggered like a honeycomb.
fn grid() -> List<Point> {
  rows = ((ceiling - skim_height) / spacing).to_int_clamped()
  columns = (2.0 * reach / spacing).to_int_clamped()
  var spots = List<Point>()
  for row in 1..rows {
    for column in 0..columns {
      across = F64(column) + F64(row % 2) / 2.0
      spots.push(Point { x: across * spacing - reach, y: skim_height + F64(row) * spacing })
    }
  }

  spots
}
