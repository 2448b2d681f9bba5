// What comes and goes on the stage: her trail, the rings on the water, and each picture's stars.
import math { tau }

import ../art/projection { coordinates, line_through }
import ../game
import ../rules/camera { Pixel }
import ../rules/photo { Photo, most_stars }
import ../rules/space { Point }
import ../rules/wake { Splash, splash_ticks }
import ../words
import ./ghost
import ./lettering { award_size, room_for }
import ./spectator { spectator }
import ./stars { star_text }

const widest_ring = 4.5
const ring_points = 32
const award_ticks = 340

// The trail is three lines of different lengths, one over another, so that it fades toward its end.
pub view Trail() {
  for third in 0..3 {
    points = game.wake.trail[game.wake.trail.size * third / 3..]
    if not points.is_empty() {
      <path class="trail" stroke-width={2 + third} d={line_through(spectator, points)}/>
    }
  }
}

fn ring(splash: Splash, radius: F64) -> Text {
  points = List.filled_by(ring_points, i => {
    angle = tau * F64(i) / F64(ring_points)
    Point { x: splash.x + radius * angle.cos(), z: radius * angle.sin() }
  })

  line_through(spectator, points) + "Z"
}

pub view Rings() {
  for splash in game.wake.splashes {
    age = F64(game.round.tick - splash.tick) / F64(splash_ticks)
    <path
      class="ring"
      d={ring(splash, age * widest_ring)}
      stroke-opacity={(1.0 - age).to_fixed(2)}
    />
  }
}

pub view Awards() {
  // A picture's words would stay over her for as long as she was held.
  if game.is_held { return }

  for i, photo in game.round.album key i {
    age = F64(game.round.tick - game.round.plan.clicks[i].tick) / F64(award_ticks)
    if age >= 1.0 { continue }

    // Two pictures from one instant get a line each.
    row = game.round.album[..i].count(earlier => earlier.bird == photo.bird)
    <Award photo={photo} age={age} row={row}/>
  }
}

// It rises from where she was at the click, and is gone when its age reaches 1.
view Award(photo: Photo, age: F64, row: Int) {
  said = "{star_text(photo.stars())} {words.verdict(photo)}"
  start = spectator.project(Point {
    x: photo.bird.position.x.clamp(-5.0, 5.0),
    y: min(photo.bird.position.y, 5.0),
  })

  rise = 40.0 + 32.0 * F64(row) + 24.0 * age
  room = room_for([said], award_size, Pixel { ..start, y: start.y - rise })

  if ghost.to_be_read.any(area => area.overlaps(room)) { return }

  <text
    class="award"
    class.best={photo.stars() == most_stars}
    style.--largest="{award_size}px"
    transform="translate({coordinates(start)})"
    y={(-rise).to_fixed(1)}
    opacity={min(1.0, 3.0 - 3.0 * age).to_fixed(2)}
  >
    {said}
  </text>
}
