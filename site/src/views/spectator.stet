// The player's own point of view, which is behind the tourists and above them.
import ../art/projection { coordinates }
import ../rules/camera { Camera, Pixel }
import ../rules/space { Point }

pub const spectator = Camera {
  lens: Point { y: 3.7, z: -14.0 },
  zoom: 1190.0,
  ahead: Pixel { x: 600.0, y: 250.0 },
  width: 1200.0,
  height: 820.0,
}

// The transform that puts a drawing at this place on the stage.
pub fn moved_to(place: Point) -> Text { "translate({coordinates(spectator.project(place))})" }
