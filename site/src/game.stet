// The game's state, and the loop that keeps it moving.
import ./controls
import ./rules/outings { Outing }
import ./rules/round { Round }
import ./rules/swallow { ticks_a_second }

const tick_ms = 1000.0 / F64(ticks_a_second)

// A stall counts for no more than this, so that nobody loses a picture to one.
const longest_frame_ms = 100.0

pub var outing = Outing.dawn
pub var round = Round(Outing.dawn.plan())

pub live plan = @outing.plan()

pub fn choose(chosen: Outing) {
  @outing = chosen
  @round = Round(@plan)
}

task fly {
  var last_frame = await Window.next_frame()
  var owed_ms = 0.0
  loop {
    now = await Window.next_frame()
    owed_ms += min(now - last_frame, longest_frame_ms)
    last_frame = now
    while owed_ms >= tick_ms {
      owed_ms -= tick_ms
      @round.advance(controls.wish(@round.swallow.position()))
    }
  }
}

// A key that's let go in another window is never reported.
task notice_leaving {
  loop {
    await Window.wait_for(["blur"])
    controls.let_go()
  }
}
