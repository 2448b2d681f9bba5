// The swallow's shape at one instant. A picture is judged all along the outline that's drawn, so
// even a wingtip at the edge of the sky counts, or a sliver of her between a prop and the frame.
import ./space { Point }

// A stretch of her outline, which bends toward `pull` on its way.
pub data Curve { start: Point, pull: Point, end: Point }

// These are measured from her middle, as she faces right with her wings wide open. She's the same
// on both sides.
pub const wing = curves([
  (10.0, 2.0),
  (11.5, 8.0), (10.0, 12.0),
  (7.0, 17.5), (1.0, 21.0),
  (-5.0, 24.5), (-13.0, 26.5),
  (-5.0, 19.0), (-3.0, 12.0),
  (-3.5, 6.0), (-7.0, 2.0),
])

pub const half_body = curves([
  (21.0, 0.0),
  (19.6, 0.6), (17.5, 1.5),
  (15.0, 5.0), (10.0, 4.5),
  (2.0, 6.0), (-8.0, 3.2),
  (-16.0, 5.5), (-29.0, 6.5),
  (-19.0, 2.6), (-16.0, 0.0),
])

// No part of her is farther than this from her middle.
pub const radius = 0.3

// The points that she's judged by are at most this far apart, which is a pixel or two of a picture.
const widest_gap = 0.03

const wing_points = points_along(wing)
const body_points = points_along(half_body)

// `angle` is in radians, and `spread` is how far her wings are open, up to 1.
pub data Pose { position: Point, angle: F64 = 0.0, spread: F64 = 1.0 }

// Where she is in the square: first her middle, and then points all round her outline.
pub fn Pose.landmarks(self) -> List<Point> {
  claim result.size > 0 and identical(result[0], @position)

  one_side = wing_points.map(point => Point { ..point, y: point.y * @spread }) + body_points
  other_side = one_side.map(point => point.mirrored())
  (sine, cosine) = (@angle.sin(), @angle.cos())
  [@position] + (one_side + other_side).map(
    point => @position
      + Point { x: point.x * cosine - point.y * sine, y: point.x * sine + point.y * cosine }
  )
}

// The list has where the first curve starts, and then the pull and the end of each.
fn curves(centimeters: [(F64, F64)]) -> List<Curve> {
  points = centimeters.map(((x, y)) => Point { x, y } / 100.0)
  List.filled_by(points.size / 2, i => Curve {
    start: points[2 * i],
    pull: points[2 * i + 1],
    end: points[2 * i + 2],
  })
}

fn points_along(outline: [Curve]) -> List<Point> {
  [outline[0].start] + outline.flat_map(curve => {
    // A curve is fastest at one of its ends, where it goes twice the distance to its pull.
    fastest = 2.0 * max((curve.pull - curve.start).length(), (curve.end - curve.pull).length())
    steps = (fastest / widest_gap).ceil().to_int_clamped()
    List.filled_by(steps, step => curve.at(F64(step + 1) / F64(steps)))
  })
}

fn Curve.at(self, share: F64) -> Point {
  @start.toward(@pull, share).toward(@pull.toward(@end, share), share)
}
