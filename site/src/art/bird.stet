// The swallow, as she looks from below. Her outline runs through the corners that a picture is
// judged by.
import ../rules/camera { Camera }
import ../rules/pose { Pose, beak, tail_tip, wing_bend, wingtip, wrist }
import ../rules/space { Point }
import ./projection { card }

fn centimeters(corner: Point) -> Text {
  "{(corner.x * 100.0).to_fixed(1)} {(corner.y * 100.0).to_fixed(1)}"
}

const wing = "M10 2Q11.5 8 {centimeters(wrist)}Q7 17.5 {centimeters(wing_bend)}"
  + "Q-5 24.5 {centimeters(wingtip)}Q-5 19 -3 12Q-3.5 6 -7 2z"

const half_body =
  "M{centimeters(beak)}L17.5 1.5Q15 5 10 4.5Q2 6 -8 3.2Q-16 5.5 {centimeters(tail_tip)}"
    + "Q-19 2.6 -16 0z"

pub view Drawings() {
  <g id="wings" class="feathers">
    <path d={wing}/>
    <path d={wing} transform="scale(1 -1)"/>
  </g>
  <g id="body">
    <path class="feathers" d={half_body}/>
    <path class="feathers" d={half_body} transform="scale(1 -1)"/>
    <path class="spine" d="M-16 0H19"/>
    <path class="belly" d="M9 -3Q0 -4.4 -11 0Q0 4.4 9 3z"/>
    <ellipse class="throat" cx="14" rx="3.4" ry="2.8"/>
  </g>
}

pub view Bird(camera: Camera, pose: Pose, is_mirrored: Bool = false) {
  live place = card(camera, pose.position, is_mirrored: is_mirrored)

  <g
    class={if is_mirrored { "mirrored-bird" } else { "bird" }}
    transform="{@place} rotate({(-pose.angle.to_degrees()).to_fixed(1)})"
  >
    <use href="#wings" transform="scale(1 {pose.spread.to_fixed(2)})"/>
    <use href="#body"/>
  </g>
}
