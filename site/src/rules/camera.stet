// A pinhole camera. Its film stays upright and square to the tower, as an architect's does, and it
// aims by sliding the frame. So towers don't lean, and a flat thing keeps its shape in a picture.
import ./space { Point, tower_top }

pub const photo_width = 200.0
pub const photo_height = 300.0

// The room that a tourist leaves above the tower, as a slope.
const headroom = 0.05

// A place in a picture, measured from its top left corner.
pub data Pixel { x: F64, y: F64 }

pub data Camera {
  lens: Point,
  // The size in the picture of a meter that's a meter away.
  zoom: F64,
  // Where the picture shows whatever is straight ahead of the lens.
  ahead: Pixel,
  width: F64 = photo_width,
  height: F64 = photo_height,
}

// A camera with the tower in the middle, and its tip just under the top edge. `span` is the height
// of the frame a meter from the lens, so a larger one takes in more of the water.
pub fn Camera.framing_tower(lens: Point, span: F64) -> Camera {
  claim identical(result.lens, lens)

  zoom = photo_height / span
  to_tip = tower_top - lens
  ahead = Pixel {
    x: photo_width / 2.0 - zoom * to_tip.x / to_tip.z,
    y: zoom * (to_tip.y / to_tip.z + headroom),
  }

  Camera { lens, zoom, ahead }
}

// The size in the picture of a meter at this depth.
pub fn Camera.scale_at(self, z: F64) -> F64 { @zoom / (z - @lens.z) }

// Where a point in front of the lens appears.
pub fn Camera.project(self, point: Point) -> Pixel {
  scale = @scale_at(point.z)
  Pixel { x: @ahead.x + (point.x - @lens.x) * scale, y: @ahead.y - (point.y - @lens.y) * scale }
}

// The point at this depth that appears at a pixel.
pub fn Camera.point_at(self, pixel: Pixel, z: F64) -> Point {
  scale = @scale_at(z)
  Point { x: @lens.x + (pixel.x - @ahead.x) / scale, y: @lens.y - (pixel.y - @ahead.y) / scale, z }
}

pub fn Camera.frames(self, point: Point) -> Bool {
  pixel = @project(point)
  point.z > @lens.z and 0.0 <= pixel.x <= @width and 0.0 <= pixel.y <= @height
}
