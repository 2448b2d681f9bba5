// The square as the player sees it, from behind the tourists and above them.
import ../art/ground { Ground }
import ../art/town { Buildings, Sky }
import ../rules/camera { Camera, Pixel }
import ../rules/space { Point }

pub const spectator = Camera {
  lens: Point { y: 3.7, z: -14.0 },
  zoom: 1190.0,
  ahead: Pixel { x: 600.0, y: 250.0 },
  width: 1200.0,
  height: 820.0,
}

pub view Stage() {
  <div class="stage">
    <svg viewBox="0 0 {spectator.width} {spectator.height}" role="img" aria-label="The square">
      <Sky camera={spectator} is_mirrored={true}/>
      <Buildings camera={spectator} is_mirrored={true}/>
      <Sky camera={spectator}/>
      <Ground camera={spectator}/>
      <Buildings camera={spectator}/>
    </svg>
  </div>
}
