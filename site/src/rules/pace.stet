// Turns the time between the screen's frames into whole ticks of the game.
import ./swallow { ticks_a_second }

const tick_ms = 1000.0 / F64(ticks_a_second)

// A stall counts for no more than this, so that nobody loses a picture to one.
const longest_frame_ms = 100.0

// What's left over from one frame is owed to the next, and is never as much as a tick.
pub type Pace { owed_ms: F64 }
  claim 0.0 <= @owed_ms < tick_ms

pub fn Pace.new() -> Pace { Pace { owed_ms: 0.0 } }

// How many ticks to run for a frame that came this long after the last.
pub fn Pace.ticks_for(edit self, frame_ms: F64) -> Int {
  // However long a stall lasts, the round moves on by a tenth of a second and a tick at most.
  claim 0 <= result <= 25

  // At ten frames a second or more, no time is lost or gained.
  claim if 0.0 <= frame_ms <= 100.0 {
    (F64(result) * 1000.0 / 240.0 + @owed_ms - old @owed_ms - frame_ms).abs() <= 1e-9
  }

  if not (frame_ms > 0.0) { return 0 }
  var ticks = 0
  @owed_ms += min(frame_ms, longest_frame_ms)
  spec due_ms = @owed_ms
  while @owed_ms >= tick_ms {
    invariant 0 <= ticks <= 25 and 0.0 <= @owed_ms <= 105.0
    invariant (F64(ticks) * tick_ms + @owed_ms - due_ms).abs() <= F64(ticks) * 1e-12 + 1e-12

    @owed_ms -= tick_ms
    ticks += 1
  }

  ticks
}
