// The square as the player sees it, from behind the tourists and above them.
import ../art/bird { Bird }
import ../art/ground { Ground }
import ../art/people { Person }
import ../art/projection { puddle_outline }
import ../art/props { Props }
import ../art/town { Buildings, Sky }
import ../controls
import ../game
import ../rules/camera { Camera, Pixel }
import ../rules/space { Point }
import ../rules/tourists { Tourist }

pub const spectator = Camera {
  lens: Point { y: 3.7, z: -14.0 },
  zoom: 1190.0,
  ahead: Pixel { x: 600.0, y: 250.0 },
  width: 1200.0,
  height: 820.0,
}

const view_box = "0 0 {spectator.width} {spectator.height}"

fn follow(event: PointerEvent) {
  scale = spectator.width / event.width
  controls.point_at(spectator.point_at(Pixel { x: event.x * scale, y: event.y * scale }, 0.0))
}

// What moves is in a layer of its own, so the browser needn't paint the town again for each frame.
pub view Stage() {
  <div class="stage">
    <Backdrop/>
    <Action/>
  </div>
}

view Backdrop() {
  <svg viewBox={view_box} aria-hidden="true">
    <Sky camera={spectator} is_mirrored={true}/>
    <Buildings camera={spectator} is_mirrored={true}/>
    <Props camera={spectator} all={game.plan.props} is_mirrored={true}/>
    <Sky camera={spectator}/>
    <Ground camera={spectator}/>
    <Buildings camera={spectator}/>
  </svg>
}

view Action() {
  live pose = game.round.swallow.pose()

  <svg
    class="action"
    viewBox={view_box}
    role="img"
    aria-label="The square"
    on.pointerdown={follow(event)}
    on.pointermove={follow(event)}
  >
    // This catches the pointer wherever the scenery spills over.
    <rect x="-2000" y="-2000" width="5200" height="4800" fill="transparent"/>
    <clipPath id="puddle"><path d={puddle_outline(spectator)}/></clipPath>
    <g clip-path="url(#puddle)" opacity="0.55">
      <Bird camera={spectator} pose={@pose} is_mirrored={true}/>
    </g>
    <Bird camera={spectator} pose={@pose}/>
    <Props camera={spectator} all={game.plan.props}/>
    // The player can always see her, even behind a prop.
    <g opacity="0.6"><Bird camera={spectator} pose={@pose}/></g>
    for tourist in Tourist.all { <Person camera={spectator} tourist={tourist}/> }
  </svg>
}
