// The swallow, as she looks from below. Her outline is the one that a picture is judged by.
import ../rules/camera { Camera }
import ../rules/pose { Curve, Pose, half_body, wing }
import ../rules/space { Point }
import ./projection { card }

fn centimeters(point: Point) -> Text {
  "{(point.x * 100.0).to_fixed(1)} {(point.y * 100.0).to_fixed(1)}"
}

fn path(outline: [Curve]) -> Text {
  strokes = outline.map(curve => "Q{centimeters(curve.pull)} {centimeters(curve.end)}")
  "M{centimeters(outline[0].start)}{strokes.join("")}z"
}

pub view Drawings() {
  <g id="wings" class="feathers">
    <path d={path(wing)}/>
    <path d={path(wing)} transform="scale(1 -1)"/>
  </g>
  <g id="body">
    <path class="feathers" d={path(half_body)}/>
    <path class="feathers" d={path(half_body)} transform="scale(1 -1)"/>
    <path class="spine" d="M-16 0H19"/>
    <path class="belly" d="M9 -3Q0 -4.4 -11 0Q0 4.4 9 3z"/>
    <ellipse class="throat" cx="14" rx="3.4" ry="2.8"/>
  </g>
}

pub view Bird(camera: Camera, pose: Pose, is_mirrored: Bool = false) {
  live place = card(camera, pose.position, is_mirrored: is_mirrored)

  <g
    class={if is_mirrored { "mirrored-bird" } else { "bird" }}
    transform="{@place} rotate({(-pose.angle.to_degrees()).to_fixed(1)})"
  >
    <use href="#wings" transform="scale(1 {pose.spread.to_fixed(2)})"/>
    <use href="#body"/>
  </g>
}
