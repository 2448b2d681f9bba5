// The ghost of her at the next click, with the way there and the stars that it would earn.
import ../art/bird { BirdOutline }
import ../art/projection { coordinates, line_through }
import ../controls
import ../game
import ../rules/camera { Pixel }
import ../rules/ghost { foresee }
import ../rules/photo { Photo, most_stars }
import ../rules/space { Point }
import ../saved
import ./lettering { Area, beside, descent, ghost_size, line_height, perfect_ghost_size }
import ./patches
import ./spectator { moved_to, spectator }
import ./stars { star_text }

// Her path is drawn through every few ticks, which looks as smooth as through all of them.
const ticks_between_points = 6

// Its words keep this far from its middle, which clears the gold disc.
const ghost_radius = 34.0

// Given the choice, its words go above it. But from this many meters up they go below, to keep away
// from the top of the stage.
const words_go_below_from = 4.6

// A pair's go below much sooner, since a shared patch has its names above it.
const pairs_words_go_below_from = 1.5

// There's none with the guides off, or while she's held.
live current = if saved.shows_guides and not game.is_held {
  foresee(game.round, controls.steering())
} else {
  none
}

// What the ghost says, and where. Smaller words keep to the side of their room that's nearest it.
data Label { lines: List<Text>, size: F64, room: Area, is_below: Bool }

live label =
  @current.map(ghost => label_for(ghost.photos, patches.next_names + patches.later_names))

// What a picture's words may not cover, which is nothing unless there's a ghost.
pub live to_be_read = @label.map(shown => patches.next_names + [shown.room]) else []

pub view Ghost() {
  ghost = @current else return

  bird = ghost.photos[0].bird

  <g class="foreseen" class.all-three={is_perfect(ghost.photos)}>
    <path class="way" d={line_through(spectator, thinned(ghost.path))}/>
    if is_perfect(ghost.photos) {
      <circle class="glow" transform={moved_to(bird.position)} r="33"/>
    }
    <BirdOutline camera={spectator} pose={bird}/>
    <Words/>
  </g>
}

fn is_perfect(photos: [Photo]) -> Bool { photos.all(photo => photo.stars() == most_stars) }

// It keeps the last point of each stretch, so that the path ends on the ghost.
fn thinned(path: [Point]) -> List<Point> {
  [path[0]] + path.chunks(ticks_between_points).list().map(stretch => stretch[stretch.size - 1])
}

view Words() {
  Label { lines, size, room, is_below } = @label else return
  place = Pixel {
    x: (room.left + room.right) / 2.0,
    y: if is_below { room.top } else { room.bottom },
  }

  <g class="forecast" style.--largest="{size}px" transform="translate({coordinates(place)})">
    for i, line in lines key i {
      row = if is_below { i + 1 } else { i + 1 - lines.size }
      <text y="{(line_height * F64(row) - descent).to_fixed(2)}em">{line}</text>
    }
  </g>
}

fn label_for(photos: [Photo], names: [Area]) -> Label {
  is_pair = photos.size > 1
  var lines = photos.map(photo => {
    stars = star_text(photo.stars())
    if is_pair { "{photo.tourist.title} {stars}" } else { stars }
  })

  if photos[0].is_rippled { lines.push("Ripples") }

  bird = photos[0].bird.position
  middle = spectator.project(bird)
  size = if is_perfect(photos) { perfect_ghost_size } else { ghost_size }
  prefers_below = bird.y > if is_pair { pairs_words_go_below_from } else { words_go_below_from }
  room = beside(Area.around(middle, ghost_radius), lines, size, prefers_below, names)
  Label { lines, size, room, is_below: room.top > middle.y }
}
