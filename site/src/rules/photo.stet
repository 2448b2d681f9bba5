// A photograph, and what it's worth. It keeps only the facts of its instant, so the picture that's
// drawn and the stars that it earns are both worked out from the same ones.
import ./camera { Camera }
import ./pose { Pose }
import ./props { Prop }
import ./puddle
import ./sight { Hindrance, bounce, direct_hindrance, is_clear, reflected_hindrance }
import ./space { Point }
import ./tourists { Framing, Tourist }

pub data Photo {
  tourist: Tourist,
  framing: Framing,
  props: List<Prop>,
  bird: Pose,
  is_rippled: Bool,
}

// How much of the bird is in one of a picture's two views, and what keeps out the rest.
pub type Showing = whole | partly(Hindrance) | absent(Hindrance)

pub table Grade          | stars: Int {
  only_in_the_reflection | 3
  glimpse                | 2
  feather                | 1
  seen_twice             | 1
  only_in_the_sky        | 0
  no_bird                | 0
}

pub const most_stars = 3

pub fn Photo.camera(self) -> Camera {
  claim identical(result.lens, @tourist.lens())
  claim identical(result, @tourist.camera(@framing))

  @tourist.camera(@framing)
}

pub fn Photo.sky(self) -> Showing {
  claim (result is :whole) == (every point in @bird.landmarks() { @shows_directly(point) })
  claim (result is :absent(_)) == (every point in @bird.landmarks() { not @shows_directly(point) })

  camera = @camera()
  showing(@bird.landmarks().map(point => direct_hindrance(camera, @props, point)))
}

// How many of the points that she's judged by are in the sky.
pub fn Photo.points_in_sky(self) -> Int {
  claim result == @bird.landmarks().count(point => @shows_directly(point))

  camera = @camera()
  @bird.landmarks().count(point => direct_hindrance(camera, @props, point) is none)
}

pub fn Photo.water(self) -> Showing {
  claim (result is :whole) == (every point in @bird.landmarks() { @reflects(point) })
  claim (result is :absent(_)) == (every point in @bird.landmarks() { not @reflects(point) })

  camera = @camera()
  showing(@bird.landmarks().map(point => reflected_hindrance(camera, @props, @is_rippled, point)))
}

fn showing(hindrances: [Hindrance?]) -> Showing {
  proved require hindrances.size > 0
  claim (result is :whole) == (every hindrance in hindrances { hindrance is none })
  claim (result is :absent(_)) == (every hindrance in hindrances { hindrance is not none })

  some(some(first)) = hindrances.first_where(hindrance => hindrance is not none) else return :whole
  if hindrances.any(hindrance => hindrance is none) { :partly(first) } else { :absent(first) }
}

table grade_of(water: Showing, sky: Showing, reflects_her_middle: Bool) -> Grade {
  :absent(_) | :absent(_) | _     => :no_bird
  :absent(_) | _          | _     => :only_in_the_sky
  :whole     | :absent(_) | _     => :only_in_the_reflection
  :partly(_) | :absent(_) | true  => :glimpse
  :partly(_) | :absent(_) | false => :feather
  _          | _          | _     => :seen_twice
}

pub fn Photo.grade(self) -> Grade {
  middle = reflected_hindrance(@camera(), @props, @is_rippled, @bird.position)
  grade_of(@water(), @sky(), middle is none)
}

pub fn Photo.stars(self) -> Int {
  spec bird = @bird.landmarks()
  claim 0 <= result <= 3

  // The best photograph has all of the bird in the water, and none of her in the sky.
  claim (result == 3) == (every point in bird { @reflects(point) and not @shows_directly(point) })

  // The next best has her middle in the water but not all of her, and still none of her in the sky.
  claim (result == 2)
    == (@reflects(@bird.position)
      and (any point in bird { @reflects(point) })
      and (any point in bird { not @reflects(point) })
      and (every point in bird { not @shows_directly(point) }))

  // A picture earns something just when some of her is in the water.
  claim (result > 0) == (any point in bird { @reflects(point) })

  // Nobody is rewarded for a picture that's spoiled.
  claim if @is_rippled { result == 0 }
  claim if (any point in bird { @shows_directly(point) }) { result <= 1 }

  @grade().stars
}

pub spec fn Photo.shows_directly(self, point: Point) -> Bool {
  @camera().frames(point) and is_clear(@props, @tourist.lens(), point)
}

pub spec fn Photo.reflects(self, point: Point) -> Bool {
  water = bounce(@tourist.lens(), point)
  @camera().frames(point.mirrored())
    and puddle.is_below(water)
    and not @is_rippled
    and is_clear(@props, @tourist.lens(), water)
    and is_clear(@props, water, point)
}
