// The aids that are drawn over the stage, which a player can turn off.
import ../art/projection { coordinates, line_through }
import ../game
import ../rules/camera { Pixel }
import ../rules/photo { Photo, most_stars }
import ../rules/plan { Plan }
import ../rules/puddle
import ../rules/sight { bounce, direct_hindrance, reflected_hindrance }
import ../rules/space { Point }
import ../rules/swallow { reach, skim_height }
import ../rules/sweet_spots { shared_spots }
import ../rules/tourists { Tourist }
import ./ghost { Ghost, forecast_clear_of }
import ./lettering { Area, room_for }
import ./spectator { spectator }

// The ring starts to close on her this many seconds before a click.
const ring_seconds = 2.0

// The size that guides.css gives a name on a small stage, where it's largest.
const name_size = 28.0

// The places that serve one tourist, or all of those who click together.
pub data Patch { tourists: List<Tourist>, path: Text, top: Point? }

// The highest is drawn first, so that the top of each, where its name goes, isn't under another.
pub fn patches_of(plan: Plan) -> List<Patch> {
  owners = Tourist.all.map(tourist => List.filled(1, tourist)) + plan.companies()
  unsorted = owners.map(tourists => {
    spots = shared_spots(plan, tourists)
    Patch { tourists, path: dots(spots), top: label_place(spots) }
  })

  unsorted.sorted_by(patch => -(patch.top?.y else 0.0))
}

live patches = patches_of(game.plan)
live emphases = @patches.map(patch => emphasis_of(patch.tourists))

// In a round, only the names for the next two clicks show.
live next_names = rooms_for_names(@patches, game.next_up)
live forecast = forecast_clear_of(@next_names + rooms_for_names(@patches, game.up_afterward))

// What nothing else may cover while there's a ghost.
pub live to_be_read = @forecast.map(shown => @next_names + [shown.room]) else []

pub view Guides() {
  <SkimLine/>
  for i, patch in @patches key i { <SweetSpots patch={patch} emphasis={@emphases[i]}/> }
  for tourist in Tourist.all {
    <g class="guide {tourist.name}">
      if game.next_up.has(tourist) or game.is_warming_up {
        <SightLines photo={game.round.viewfinder(tourist)}/>
      }
      if game.next_up.has(tourist) { <ClosingRing tourist={tourist}/> }
    </g>
  }

  if @forecast is some(forecast) { <Ghost forecast={forecast}/> }

  // The names come last, so that neither a patch nor the ghost covers one.
  for i, patch in @patches key i { <Names patch={patch} emphasis={@emphases[i]}/> }
}

// A line of no length with round ends is a dot, and wide dots run together into a patch.
fn dots(spots: [Point]) -> Text {
  spots.map(spot => "M{coordinates(spectator.project(spot))}h0").join("")
}

// The name hangs from the middle of the top row.
fn label_place(spots: [Point]) -> Point? {
  top = try spots.last()
  row = spots.filter(spot => spot.y == top.y)
  row[row.size / 2]
}

type Emphasis = unlit | on_show | found | next | faded | afterward

fn emphasis_of(tourists: [Tourist]) -> Emphasis {
  if game.is_warming_up {
    [tourist] = tourists else return :unlit
    return if game.round.viewfinder(tourist).stars() == most_stars { :found } else { :on_show }
  }

  if tourists == game.next_up { return :next }
  if tourists.all(tourist => game.next_up.has(tourist)) { return :faded }
  if tourists == game.up_afterward { :afterward } else { :unlit }
}

view SweetSpots(patch: Patch, emphasis: Emphasis) {
  <g class="spots {patch.tourists[0].name} {emphasis.name}" class.shared={patch.tourists.size > 1}>
    <path class="halo" d={patch.path}/>
    <path class="patch" d={patch.path}/>
    <path class="glitter" d={patch.path}/>
  </g>
}

// How far below its top a patch's names are written, in their letters' size. Two names would hide a
// small patch, so they go above it.
fn Patch.names_drop(self) -> F64 {
  if @tourists.size > 1 { -0.8 } else { 0.9 }
}

pub fn rooms_for_names(patches: [Patch], tourists: [Tourist]) -> List<Area> {
  patch = patches.first_where(patch => patch.tourists == tourists) else return []
  top = spectator.project(patch.top else return [])
  names = tourists.map(tourist => tourist.title).join(" and ")
  [room_for([names], name_size, Pixel { ..top, y: top.y + patch.names_drop() * name_size })]
}

view Names(patch: Patch, emphasis: Emphasis) {
  top = patch.top else return

  <text
    class="names {emphasis.name}"
    transform="translate({coordinates(spectator.project(top))})"
    y="{patch.names_drop()}em"
  >
    for i, tourist in patch.tourists key i {
      if i > 0 { " and " }
      <tspan class={tourist.name}>{tourist.title}</tspan>
    }
  </text>
}

// The ends of the stretch where she's over the puddle, to the centimeter, at the height of a skim.
fn skim_line() -> List<Point> {
  across = List.filled_by((200.0 * reach).to_int_clamped(), i => Point {
    x: F64(i) / 100.0 - reach,
    y: skim_height,
  })

  wet = across.filter(point => puddle.is_below(point))
  [wet[0], wet[wet.size - 1]]
}

view SkimLine() {
  <g class="skim-line">
    <path d={line_through(spectator, skim_line())}/>
    <text
      transform="translate({coordinates(spectator.project(Point { y: skim_height }))})"
      y="1.1em"
    >
      "She skims below here"
    </text>
  </g>
}

// These are the ways by which the light from her middle is reaching a camera.
view SightLines(photo: Photo) {
  live viewer = photo.camera()
  live bird = photo.bird.position

  if direct_hindrance(@viewer, photo.props, @bird) is none {
    <path class="direct" d={line_through(spectator, [@viewer.lens, @bird])}/>
  }

  if reflected_hindrance(@viewer, photo.props, photo.is_rippled, @bird) is none {
    water = bounce(@viewer.lens, @bird)
    <path class="reflected" d={line_through(spectator, [@viewer.lens, water, @bird])}/>
  }
}

// The player's eyes are on the bird, so the countdown is shown there too.
view ClosingRing(tourist: Tourist) {
  seconds = game.round.seconds_until_click(tourist) else return

  if seconds > ring_seconds { return }

  <circle
    class="closing"
    transform="translate({coordinates(spectator.project(game.round.instant.swallow.position()))})"
    r={(28.0 + 50.0 * seconds).to_fixed(1)}
    opacity={min(1.0, 1.5 * (ring_seconds - seconds)).to_fixed(2)}
  />
}
