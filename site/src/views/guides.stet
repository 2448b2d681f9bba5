// The aids that are drawn over the stage, which a player can turn off.
import ../art/projection { coordinates, line_through }
import ../game
import ../rules/photo { Photo, most_stars }
import ../rules/sight { bounce, direct_hindrance, reflected_hindrance }
import ../rules/space { Point }
import ../rules/sweet_spots { sweet_spots }
import ../rules/tourists { Tourist }
import ./spectator { spectator }

// The ring starts to close on her this many seconds before a click.
const ring_seconds = 2.0

pub view Guides() {
  for tourist in Tourist.all {
    <g class="guide {tourist.name}">
      <SweetSpots tourist={tourist}/>
      if game.next_up.has(tourist) or game.phase == :warming_up {
        <SightLines photo={game.round.viewfinder(tourist)}/>
      }
      if game.next_up.has(tourist) { <ClosingRing tourist={tourist}/> }
    </g>
  }
}

// A line of no length with round ends is a dot, and wide dots run together into a patch.
fn dots(spots: [Point]) -> Text {
  spots.map(spot => "M{coordinates(spectator.project(spot))}h0").join("")
}

// The name hangs from the middle of the top row.
fn label_place(spots: [Point]) -> Point? {
  top = try spots.last()
  row = spots.filter(spot => spot.y == top.y)
  row[row.size / 2]
}

view SweetSpots(tourist: Tourist) {
  live spots = sweet_spots(game.plan, tourist)
  live path = dots(@spots)

  <g
    class="spots"
    class.next={game.next_up.has(tourist)}
    class.afterward={game.up_afterward.has(tourist)}
    class.on-show={game.phase == :warming_up}
    class.found={game.phase == :warming_up and game.round.viewfinder(tourist).stars() == most_stars}
  >
    <path class="halo" d={@path}/>
    <path class="patch" d={@path}/>
    <path class="glitter" d={@path}/>
    if label_place(@spots) is some(top) {
      <text transform="translate({coordinates(spectator.project(top))})" y="18">
        {tourist.title}
      </text>
    }
  </g>
}

// These are the ways by which the light from her middle is reaching a camera.
view SightLines(photo: Photo) {
  live viewer = photo.camera()
  live bird = photo.bird.position

  if direct_hindrance(@viewer, photo.props, @bird) is none {
    <path class="direct" d={line_through(spectator, [@viewer.lens, @bird])}/>
  }

  if reflected_hindrance(@viewer, photo.props, photo.is_rippled, @bird) is none {
    water = bounce(@viewer.lens, @bird)
    <path class="reflected" d={line_through(spectator, [@viewer.lens, water, @bird])}/>
  }
}

// The player's eyes are on the bird, so the countdown is shown there too.
view ClosingRing(tourist: Tourist) {
  seconds = game.round.seconds_until_click(tourist) else return

  if seconds > ring_seconds { return }

  <circle
    class="closing"
    transform="translate({coordinates(spectator.project(game.round.swallow.position()))})"
    r={(28.0 + 50.0 * seconds).to_fixed(1)}
    opacity={min(1.0, 1.5 * (ring_seconds - seconds)).to_fixed(2)}
  />
}
