// The guides' patches, which mark the places that give three stars, and the names on them.
import ../art/projection { coordinates }
import ../game
import ../rules/camera { Pixel }
import ../rules/photo { most_stars }
import ../rules/plan { Plan }
import ../rules/space { Point }
import ../rules/sweet_spots { shared_spots }
import ../rules/tourists { Tourist }
import ./lettering { Area, name_size, room_for }
import ./spectator { moved_to, spectator }

// The places that serve one tourist, or all of those who click together.
pub data Patch { tourists: List<Tourist>, path: Text, top: Point? }

// The highest is drawn first, so that the top of each, where its name goes, isn't under another.
pub fn patches_of(plan: Plan) -> List<Patch> {
  owners = Tourist.all.map(tourist => List.filled(1, tourist)) + plan.companies()
  unsorted = owners.map(tourists => {
    spots = shared_spots(plan, tourists)
    Patch { tourists, path: dots(spots), top: label_place(spots) }
  })

  unsorted.sorted_by(patch => -(patch.top?.y else 0.0))
}

// A line of no length with round ends is a dot, and wide dots run together into a patch.
fn dots(spots: [Point]) -> Text {
  spots.map(spot => "M{coordinates(spectator.project(spot))}h0").join("")
}

// The name hangs from the middle of the top row.
fn label_place(spots: [Point]) -> Point? {
  top = try spots.last()
  row = spots.filter(spot => spot.y == top.y)
  row[row.size / 2]
}

live patches = patches_of(game.plan)
live emphases = @patches.map(patch => emphasis_of(patch.tourists))

// The room that the names take up. In a round, only those for the next two clicks show.
pub live next_names = rooms_for_names(@patches, game.next_up)
pub live later_names = rooms_for_names(@patches, game.up_afterward)

pub view Patches() {
  for i, patch in @patches key i { <SweetSpots patch={patch} emphasis={@emphases[i]}/> }
}

pub view PatchNames() {
  for i, patch in @patches key i { <Names patch={patch} emphasis={@emphases[i]}/> }
}

type Emphasis = unlit | on_show | found | next | faded | afterward

fn emphasis_of(tourists: [Tourist]) -> Emphasis {
  if game.is_warming_up {
    [tourist] = tourists else return :unlit
    return if game.round.viewfinder(tourist).stars() == most_stars { :found } else { :on_show }
  }

  if tourists == game.next_up { return :next }
  if tourists.all(tourist => game.next_up.has(tourist)) { return :faded }
  if tourists == game.up_afterward { :afterward } else { :unlit }
}

view SweetSpots(patch: Patch, emphasis: Emphasis) {
  <g class="spots {patch.tourists[0].name} {emphasis.name}" class.shared={patch.tourists.size > 1}>
    <path class="halo" d={patch.path}/>
    <path class="patch" d={patch.path}/>
    <path class="glitter" d={patch.path}/>
  </g>
}

// How far below its top a patch's names are written, in their letters' size. Two names would hide a
// small patch, so they go above it.
fn Patch.names_drop(self) -> F64 {
  if @tourists.size > 1 { -0.8 } else { 0.9 }
}

pub fn rooms_for_names(patches: [Patch], tourists: [Tourist]) -> List<Area> {
  patch = patches.first_where(patch => patch.tourists == tourists) else return []
  top = spectator.project(patch.top else return [])
  names = tourists.map(tourist => tourist.title).join(" and ")
  [room_for([names], name_size, Pixel { ..top, y: top.y + patch.names_drop() * name_size })]
}

view Names(patch: Patch, emphasis: Emphasis) {
  top = patch.top else return

  <text
    class="names {emphasis.name}"
    style.--largest="{name_size}px"
    transform={moved_to(top)}
    y="{patch.names_drop()}em"
  >
    for i, tourist in patch.tourists key i {
      if i > 0 { " and " }
      <tspan class={tourist.name}>{tourist.title}</tspan>
    }
  </text>
}
