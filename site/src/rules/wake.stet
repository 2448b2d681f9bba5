// The marks that the swallow leaves behind her. They're only for show.
import ./space { Point }
import ./swallow { Swallow }

const ticks_between_points = 4
const trail_points = 30
const ticks_between_splashes = 36

// A splash's ring spreads for this long.
pub const splash_ticks = 480

pub data Splash { key tick: Int, x: F64 }

// The trail is listed from its oldest point to its newest.
pub type Wake { pub readonly trail: List<Point> = [], pub readonly splashes: List<Splash> = [] }

pub fn Wake.new() -> Wake { Wake {} }

pub fn Wake.follow(edit self, bird: Swallow, tick: Int) {
  if tick % ticks_between_points == 0 { @trail.push(bird.position()) }
  if @trail.size > trail_points { @trail.remove_range(0, 1) }

  @splashes.retain(splash => tick - splash.tick < splash_ticks)
  if bird.is_skimming() and @splashes.all(splash => tick - splash.tick >= ticks_between_splashes) {
    @splashes.push(Splash { tick, x: bird.x })
  }
}
