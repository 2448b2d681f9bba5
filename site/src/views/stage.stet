// The square as the player sees it.
import ../art/bird { Bird }
import ../art/ground { Ground }
import ../art/people { Person }
import ../art/projection { puddle_outline }
import ../art/props { Props, Supports }
import ../art/town { Buildings, Sky }
import ../game
import ../input
import ../rules/camera { Pixel }
import ../rules/tourists { Tourist }
import ../saved
import ./effects { Awards, Rings, Trail }
import ./guides { Guides }
import ./spectator { spectator }

const view_box = "0 0 {spectator.width} {spectator.height}"
const water = puddle_outline(spectator)

fn follow(event: PointerEvent) {
  scale = spectator.width / event.width
  input.point_at(spectator.point_at(Pixel { x: event.x * scale, y: event.y * scale }, 0.0))
}

// What moves is in a layer of its own, so the browser needn't paint the town again for each frame.
pub view Stage() {
  <div class="stage">
    <Backdrop/>
    <Action/>
  </div>
}

view Backdrop() {
  live is_rippled = game.round.is_rippled()

  <svg viewBox={view_box} aria-hidden="true">
    <filter
      id="broad-ripples"
      filterUnits="userSpaceOnUse"
      x="40"
      y="420"
      width="1120"
      height="420"
    >
      <feTurbulence type="fractalNoise" baseFrequency="0.006 0.11" numOctaves="1"/>
      <feDisplacementMap in="SourceGraphic" scale="60" xChannelSelector="R" yChannelSelector="G"/>
    </filter>
    <g class.rippled={@is_rippled}>
      <Sky camera={spectator} is_mirrored={true}/>
      <Buildings camera={spectator} is_mirrored={true}/>
      <Supports camera={spectator} all={game.plan.props} is_mirrored={true}/>
      <Props camera={spectator} all={game.plan.props} is_mirrored={true}/>
    </g>
    <Sky camera={spectator}/>
    <Ground camera={spectator}/>
    <Buildings camera={spectator}/>
  </svg>
}

view Action() {
  live pose = game.round.instant.swallow.pose()

  <svg
    class="action"
    viewBox={view_box}
    role="img"
    aria-label="The square"
    on.pointerdown={follow(event)}
    on.pointermove={follow(event)}
    // Otherwise a finger that's lifted would click whatever had come up under it.
    on.touchstart={event.prevent_default()}
  >
    // This catches the pointer wherever the scenery spills over.
    <rect x="-2000" y="-2000" width="5200" height="4800" fill="transparent"/>
    <clipPath id="puddle"><path d={water}/></clipPath>
    <g clip-path="url(#puddle)">
      <Rings/>
      if not game.round.is_rippled() {
        <g opacity="0.55"><Bird camera={spectator} pose={@pose} is_mirrored={true}/></g>
      }
    </g>
    <Trail/>
    <Bird camera={spectator} pose={@pose}/>
    <Supports camera={spectator} all={game.plan.props}/>
    <Props camera={spectator} all={game.plan.props}/>
    if saved.shows_guides { <Guides/> }
    // The player can always see her, even behind a prop or a guide.
    <g opacity="0.85"><Bird camera={spectator} pose={@pose}/></g>
    for tourist in Tourist.all { <Person camera={spectator} tourist={tourist}/> }
    <Awards/>
  </svg>
}
