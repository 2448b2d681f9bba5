import random

import ./outings { Outing }
import ./props { Kind }

// Where the swallow flies, Kenji's wide frame reaches up to y = 3.23, and takes in the reflection
// of anything up to y = 4.76. With her wings open, she reaches 0.265 m above and below her middle.
fn kenji_at(y: F64, props: List<Prop> = [], is_rippled: Bool = false) -> Photo {
  bird = Pose { position: Point { x: 1.0, y } }
  Photo { tourist: :kenji, framing: :wide, props, bird, is_rippled }
}

// Halfway from Kenji to the swallow, this hides from him whatever is between y = 0.45 and 1.65, and
// the reflection of whatever is between y = 1.95 and 3.15.
const sign = Prop {
  kind: :sign,
  middle: Point { x: 1.25, y: 0.9, z: -2.7 },
  width: 1.0,
  height: 0.6,
}

test "the stars rise and fall as she climbs through the frame" {
  heights = [2.0, 3.45, 3.55, 4.45, 4.55, 5.0, 5.1]
  expect heights.map(y => kenji_at(y).stars()) == [1, 1, 3, 3, 2, 1, 0]
}

test "a wingtip in the sky spoils it, unless that wing is folded" {
  open = kenji_at(3.45)
  expect open.sky() == :partly(:out_of_frame) and open.grade() == :seen_twice
  expect Photo { ..open, bird: Pose { ..open.bird, spread: 0.5 } }.grade()
    == :only_in_the_reflection
}

test "she can hide behind a sign, and show beneath it" {
  photo = kenji_at(1.0, props: [sign])
  expect photo.sky() == :absent(:behind(:sign)) and photo.water() == :whole
  expect photo.stars() == 3
}

test "a sign can hide her reflection instead" {
  photo = kenji_at(2.5, props: [sign])
  expect photo.sky() == :whole and photo.water() == :absent(:behind(:sign))
  expect photo.grade() == :only_in_the_sky and photo.stars() == 0
}

test "ripples spoil what would have been perfect" {
  photo = kenji_at(4.0, is_rippled: true)
  expect photo.water() == :absent(:ripples) and photo.grade() == :no_bird
}

test "one instant is perfect for one tourist, and not for the next" {
  // Marisol's frame begins at x = 0.77, so it cuts off the tail.
  expect Tourist.all.map(tourist => Photo { ..kenji_at(3.6), tourist }.stars()) == [0, 1, 3, 2]
}

fn taken(outing: Outing, tourist: Tourist, x: F64, y: F64, angle: F64, spread: F64) -> Photo {
  outing.plan().photo(tourist, Pose { position: Point { x, y }, angle, spread }, false)
}

test "she's in the sky if she shows between a prop and the edge of the frame" {
  // A third of her shows beside the lantern, and a sliver of her above the balloon.
  expect taken(:dusk, :odile, -2.989, 1.611, 5.394, 0.8).grade() == :seen_twice
  expect taken(:morning, :odile, -0.888, 3.658, 2.909, 1.0).grade() == :seen_twice
}

test "she's in the water if her reflection shows between a prop and the edge of the frame" {
  expect taken(:morning, :pip, -4.98, 3.042, 4.205, 0.8).stars() == 1
}

test "not all of her is in the water if a banner's corner covers part of her" {
  expect taken(:evening, :kenji, 1.405, 3.609, 2.876, 1.0).grade() == :glimpse
}

// What follows judges a picture a second way, from README.md. It has slopes in place of pixels,
// and in place of a bounce, one straight line into a mirrored world. It shares only the puddle's
// shape and the tables of places with the code that it checks, and has to be kept apart from it.
const model_wing = model_part(10.0, 2.0, [
  (5, 11.5, 8.0, 10.0, 12.0), (5, 7.0, 17.5, 1.0, 21.0), (6, -5.0, 24.5, -13.0, 26.5),
  (8, -5.0, 19.0, -3.0, 12.0), (5, -3.5, 6.0, -7.0, 2.0),
])

const model_body = model_part(21.0, 0.0, [
  (2, 19.6, 0.6, 17.5, 1.5), (4, 15.0, 5.0, 10.0, 4.5), (7, 2.0, 6.0, -8.0, 3.2),
  (9, -16.0, 5.5, -29.0, 6.5), (8, -19.0, 2.6, -16.0, 0.0),
])

// Each stroke has its number of points, and then the four numbers of an SVG path's Q.
fn model_part(x: F64, y: F64, strokes: [(Int, F64, F64, F64, F64)]) -> List<(F64, F64)> {
  var points: List<(F64, F64)> = [(x, y)]
  for (count, pull_x, pull_y, end_x, end_y) in strokes {
    (start_x, start_y) = copy points[points.size - 1]
    for step in 1..=count {
      share = F64(step) / F64(count)
      (a, b, c) = ((1.0 - share) * (1.0 - share), 2.0 * share * (1.0 - share), share * share)
      points.push((a * start_x + b * pull_x + c * end_x, a * start_y + b * pull_y + c * end_y))
    }
  }

  points.map(((forward, out)) => (forward / 100.0, out / 100.0))
}

fn model_outline(bird: Pose) -> List<(F64, F64)> {
  var points: List<(F64, F64)> = [(0.0, 0.0)]
  for (part, spread) in [(model_wing, bird.spread), (model_body, 1.0)] {
    for (forward, out) in part {
      points.extend([(forward, out * spread), (forward, -out * spread)])
    }
  }

  points.map(((forward, out)) => {
    (distance, bearing) = (forward.hypot(out), out.atan2(forward) + bird.angle)
    (bird.position.x + distance * bearing.cos(), bird.position.y + distance * bearing.sin())
  })
}

fn model_covers(prop: Prop, x: F64, y: F64) -> Bool {
  across = 2.0 * (x - prop.middle.x) / prop.width
  up = (y - prop.middle.y) / prop.height + 0.5
  0.0 <= up <= 1.0 and match prop.kind {
    :sign | :banner => across * across <= 1.0
    :balloon | :lantern => across * across <= 4.0 * up * (1.0 - up)
    :umbrella => across * across <= 1.0 - up * up
  }
}

// A place that's below the ground is a reflection.
fn model_sees(photo: Photo, x: F64, y: F64) -> Bool {
  who = photo.tourist
  (rightward, upward) = ((x - who.x) / -who.z, (y - who.height) / -who.z)
  span = if photo.framing == :close { who.close_span } else { who.wide_span }
  (middle, top) = (-who.x / (16.0 - who.z), (9.5 - who.height) / (16.0 - who.z) + 0.05)
  if (rightward - middle).abs() > span / 3.0 or upward > top or upward < top - span { return false }

  for prop in photo.props {
    ahead = prop.middle.z - who.z
    is_between = ahead > 0.0 and prop.middle.z <= 0.0
    if is_between
        and model_covers(prop, who.x + rightward * ahead, (who.height + upward * ahead).abs()) {
      return false
    }
  }

  if y >= 0.0 { return true }
  to_water = who.height / -upward
  not photo.is_rippled
    and puddle.is_below(Point { x: who.x + rightward * to_water, z: who.z + to_water })
}

fn model_stars(photo: Photo) -> Int {
  outline = model_outline(photo.bird)
  in_water = outline.count(((x, y)) => model_sees(photo, x, -y))
  if in_water == 0 { return 0 }
  if outline.any(((x, y)) => model_sees(photo, x, y)) { return 1 }
  if in_water == outline.size { return 3 }
  if model_sees(photo, photo.bird.position.x, -photo.bird.position.y) { 2 } else { 1 }
}

// She's anywhere in her patch of air that keeps her wings off the ground.
fn any_pose(edit rng: random.Rng) -> Pose {
  position = Point { x: 12.8 * rng.float() - 6.4, y: 0.3 + 5.4 * rng.float() }
  Pose { position, angle: 7.0 * rng.float(), spread: 0.6 + 0.4 * rng.float() }
}

test "in every outing, the stars agree with a second way of judging" {
  plan = each(Outing.all).plan()
  var rng = random.new(5), given = Set<Int>()
  for _ in 0..4000 {
    bird = any_pose(edit rng)
    for tourist in Tourist.all {
      photo = plan.photo(tourist, bird, false)
      expect photo.stars() == model_stars(photo)
      expect photo.points_in_sky() == model_outline(bird).count(((x, y)) => model_sees(photo, x, y))
      given.add(photo.stars())
    }
  }

  expect given.size == 4
}

test "the two ways also agree when props stand anywhere" (
  kinds: List<Kind>,
  tourist: Tourist,
  framing: Framing,
  seed: u32,
) {
  var rng = random.new(seed), props = List<Prop>()
  for kind in kinds {
    middle = Point {
      x: 8.0 * rng.float() - 4.0,
      y: 0.5 + 2.5 * rng.float(),
      z: 8.0 * rng.float() - 6.0,
    }

    props.push(Prop {
      kind,
      middle,
      width: 0.3 + 2.0 * rng.float(),
      height: 0.3 + 0.7 * rng.float(),
    })
  }

  for _ in 0..100 {
    photo = Photo { tourist, framing, props, bird: any_pose(edit rng), is_rippled: rng.chance(0.1) }
    expect photo.stars() == model_stars(photo)
  }
}
