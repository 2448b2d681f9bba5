// The swallow, as she looks from below. Her outline is the one that a picture is judged by.
import ../rules/camera { Camera }
import ../rules/pose { Curve, Pose, half_body, wing }
import ../rules/space { Point }
import ./projection { card }

fn centimeters(point: Point) -> Text {
  "{(point.x * 100.0).to_fixed(1)} {(point.y * 100.0).to_fixed(1)}"
}

fn path(outline: [Curve]) -> Text {
  strokes = outline.map(curve => "Q{centimeters(curve.pull)} {centimeters(curve.end)}")
  "M{centimeters(outline[0].start)}{strokes.join("")}z"
}

const wing_path = path(wing)
const body_path = path(half_body)

pub view Drawings() {
  <g id="wings" class="feathers">
    <path d={wing_path}/>
    <path d={wing_path} transform="scale(1 -1)"/>
  </g>
  <g id="body">
    <path class="feathers" d={body_path}/>
    <path class="feathers" d={body_path} transform="scale(1 -1)"/>
    <path class="spine" d="M-16 0H19"/>
    <path class="belly" d="M9 -3Q0 -4.4 -11 0Q0 4.4 9 3z"/>
    <ellipse class="throat" cx="14" rx="3.4" ry="2.8"/>
  </g>
}

fn placing(camera: Camera, pose: Pose, is_mirrored: Bool) -> Text {
  place = card(camera, pose.position, is_mirrored: is_mirrored)
  "{place} rotate({(-pose.angle.to_degrees()).to_fixed(1)})"
}

pub view Bird(camera: Camera, pose: Pose, is_mirrored: Bool = false) {
  <g
    class={if is_mirrored { "mirrored-bird" } else { "bird" }}
    transform={placing(camera, pose, is_mirrored)}
  >
    <use href="#wings" transform="scale(1 {pose.spread.to_fixed(2)})"/>
    <use href="#body"/>
  </g>
}

// The inside covers the rim wherever her parts overlap.
type Layer = rim | inside

// Her shape alone, with none of her colors.
pub view BirdOutline(camera: Camera, pose: Pose) {
  <g class="bird-outline" transform={placing(camera, pose, false)}>
    for layer in Layer.all {
      <g class={layer.name}>
        for side in [1, -1] {
          <path d={wing_path} transform="scale(1 {(F64(side) * pose.spread).to_fixed(2)})"/>
          <path d={body_path} transform="scale(1 {side})"/>
        }
      </g>
    }
  </g>
}
