// How much of the stage some words take up, and where they can go without covering others.
//
// Each kind makes way for those before it. The names in patches.stet stay where they are, the words
// in ghost.stet move clear of them, and a picture's words in effects.stet vanish if they'd cover
// the ghost's or the next click's names.
import ../rules/camera { Pixel }
import ./spectator { spectator }

// The size of each kind of letters on a small stage, where they're largest. Room is left for these,
// and the style sheets are given them as `--largest`.
pub const name_size = 28.0
pub const ghost_size = 32.0
pub const perfect_ghost_size = 38.0
pub const award_size = 27.0

// Lines are this many times their letters' size apart, and each sits this far above its foot.
pub const line_height = 1.2
pub const descent = 0.25

// The tourists' heads come up to here, and they're drawn over the guides.
const lowest = 575.0

// Words keep this far from whatever they have made way for.
const gap = 2.0

pub data Area { left: F64, right: F64, top: F64, bottom: F64 }

pub fn Area.around(middle: Pixel, radius: F64) -> Area {
  Pixel { x, y } = middle
  Area { left: x - radius, right: x + radius, top: y - radius, bottom: y + radius }
}

pub fn Area.overlaps(self, other: Area) -> Bool {
  @left < other.right and other.left < @right and @top < other.bottom and other.top < @bottom
}

pub fn Area.distance_to(self, other: Area) -> F64 {
  max(max(@left - other.right, other.left - @right), max(@top - other.bottom, other.top - @bottom))
}

fn Area.moved(self, x: F64, y: F64) -> Area {
  Area { left: @left + x, right: @right + x, top: @top + y, bottom: @bottom + y }
}

// It stops short at the edges of the stage.
fn Area.centered_on(self, other: Area) -> Area {
  across = (other.left + other.right - @left - @right) / 2.0
  down = (other.top + other.bottom - @top - @bottom) / 2.0
  @moved(
    across.clamp(gap - @left, spectator.width - gap - @right),
    down.clamp(gap - @top, lowest - gap - @bottom),
  )
}

fn Area.is_on_stage(self) -> Bool {
  0.0 <= @left and @right <= spectator.width and 0.0 <= @top and @bottom <= lowest
}

// The room for centered lines, of which the last is written at `place`.
pub fn room_for(lines: [Text], size: F64, place: Pixel) -> Area {
  half_width = size * (lines.map(line => width_of(line)).max() else 0.0) / 2.0
  bottom = place.y + descent * size
  top = bottom - line_height * size * F64(lines.size)
  Area { left: place.x - half_width, right: place.x + half_width, top, bottom }
}

// In its letters' size. The font is the player's own, so this allows for a wide one.
fn width_of(line: Str) -> F64 {
  stars = line.chars.list().count(letter => letter is '★' | '☆')
  0.25 + F64(stars) + 0.6 * F64(line.char_count() - stars)
}

// The nearest room to `subject` for these lines that's on the stage, and covers neither it nor the
// others. It's straight above or below, unless there's a nearer place at one side.
pub fn beside(
  subject: Area,
  lines: [Text],
  size: F64,
  prefers_below: Bool,
  others: [Area],
) -> Area {
  words = room_for(lines, size, Pixel { x: 0.0, y: 0.0 }).centered_on(subject)
  in_the_way = [subject] + others
  below = in_the_way.map(area => words.moved(0.0, area.bottom + gap - words.top))
  above = in_the_way.map(area => words.moved(0.0, area.top - gap - words.bottom))
  left = in_the_way.map(area => words.moved(area.left - gap - words.right, 0.0))
  right = in_the_way.map(area => words.moved(area.right + gap - words.left, 0.0))
  places = (if prefers_below { below + above } else { above + below }) + left + right
  clear =
    places.filter(place => place.is_on_stage() and not in_the_way.any(area => area.overlaps(place)))

  clear.min_by(place => place.distance_to(subject).round()) else panic("names never fill the stage")
}
