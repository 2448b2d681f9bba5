// The ghost of her at the next click, with the way there and the stars that it would earn.
import ../art/bird { BirdOutline }
import ../art/projection { coordinates, line_through }
import ../controls
import ../game
import ../rules/ghost { foresee }
import ../rules/photo { Photo, most_stars }
import ../rules/space { Point }
import ./spectator { spectator }
import ./stars { star_text }

// Her path is drawn through every few ticks, which looks as smooth as through all of them.
const ticks_between_points = 6

// `name_at` is where the name hangs from, on the patch for this click.
pub view Ghost(name_at: Point?) {
  ghost = foresee(game.round, controls.steering()) else return

  bird = ghost.photos[0].bird
  is_perfect = ghost.photos.all(photo => photo.stars() == most_stars)

  <g class="foreseen" class.all-three={is_perfect}>
    <path class="way" d={line_through(spectator, thinned(ghost.path))}/>
    if is_perfect {
      <circle class="glow" transform={moved_to(bird.position)} r="33"/>
    }
    <BirdOutline camera={spectator} pose={bird}/>
    <Forecast
      lines={forecast(ghost.photos)}
      bird={bird.position}
      is_pair={ghost.photos.size > 1}
      name_at={name_at}
    />
  </g>
}

fn moved_to(place: Point) -> Text { "translate({coordinates(spectator.project(place))})" }

// It keeps the last point of each stretch, so that the path ends on the ghost.
fn thinned(path: [Point]) -> List<Point> {
  [path[0]] + path.chunks(ticks_between_points).list().map(stretch => stretch[stretch.size - 1])
}

// The words go above the ghost, unless they'd run off the top or into a patch's name.
view Forecast(lines: [Text], bird: Point, is_pair: Bool, name_at: Point?) {
  live is_under_name =
    name_at is some(name) and (name.x - bird.x).abs() < 1.4 and 0.35 < name.y - bird.y < 1.4
  live is_below = @is_under_name or bird.y > if is_pair { 1.5 } else { 4.6 }
  live farthest = if is_pair { 5.2 } else { 6.0 }
  live place = Point {
    x: bird.x.clamp(-@farthest, @farthest),
    y: bird.y + if @is_below { -0.42 } else { 0.42 },
  }

  <g class="forecast" transform={moved_to(@place)}>
    for i, line in lines key i {
      row = if @is_below { i + 1 } else { i + 1 - lines.size }
      <text y="{(1.1 * F64(row) - 0.2).to_fixed(1)}em">{line}</text>
    }
  </g>
}

fn forecast(photos: [Photo]) -> List<Text> {
  var lines = photos.map(photo => {
    stars = star_text(photo.stars())
    if photos.size > 1 { "{photo.tourist.title} {stars}" } else { stars }
  })

  if photos[0].is_rippled { lines.push("Ripples") }
  lines
}
