// The aids that are drawn over the stage, which a player can turn off.
import ../art/projection { line_through }
import ../game
import ../rules/photo { Photo }
import ../rules/puddle
import ../rules/sight { bounce, direct_hindrance, reflected_hindrance }
import ../rules/space { Point }
import ../rules/swallow { reach, skim_height }
import ../rules/tourists { Tourist }
import ./ghost { Ghost }
import ./patches { PatchNames, Patches }
import ./spectator { moved_to, spectator }

// The ring starts to close on her this many seconds before a click.
const ring_seconds = 2.0

pub view Guides() {
  <SkimLine/>
  <Patches/>
  for tourist in Tourist.all {
    <g class="guide {tourist.name}">
      if game.next_up.has(tourist) or game.is_warming_up {
        <SightLines photo={game.round.viewfinder(tourist)}/>
      }
      if game.next_up.has(tourist) { <ClosingRing tourist={tourist}/> }
    </g>
  }

  <Ghost/>

  // The names come last, so that neither a patch nor the ghost covers one.
  <PatchNames/>
}

// The ends of the stretch where she's over the puddle, to the centimeter, at the height of a skim.
fn skim_line() -> List<Point> {
  across = List.filled_by((200.0 * reach).to_int_clamped(), i => Point {
    x: F64(i) / 100.0 - reach,
    y: skim_height,
  })

  wet = across.filter(point => puddle.is_below(point))
  [wet[0], wet[wet.size - 1]]
}

view SkimLine() {
  <g class="skim-line">
    <path d={line_through(spectator, skim_line())}/>
    <text transform={moved_to(Point { y: skim_height })} y="1.1em">"She skims below here"</text>
  </g>
}

// These are the ways by which the light from her middle is reaching a camera.
view SightLines(photo: Photo) {
  live viewer = photo.camera()
  live bird = photo.bird.position

  if direct_hindrance(@viewer, photo.props, @bird) is none {
    <path class="direct" d={line_through(spectator, [@viewer.lens, @bird])}/>
  }

  if reflected_hindrance(@viewer, photo.props, photo.is_rippled, @bird) is none {
    water = bounce(@viewer.lens, @bird)
    <path class="reflected" d={line_through(spectator, [@viewer.lens, water, @bird])}/>
  }
}

// The player's eyes are on the bird, so the countdown is shown there too.
view ClosingRing(tourist: Tourist) {
  seconds = game.round.seconds_until_click(tourist) else return

  if seconds > ring_seconds { return }

  <circle
    class="closing"
    transform={moved_to(game.round.instant.swallow.position())}
    r={(28.0 + 50.0 * seconds).to_fixed(1)}
    opacity={min(1.0, 1.5 * (ring_seconds - seconds)).to_fixed(2)}
  />
}
