// One round of the game: the swallow flies, the water ripples and calms, and the album fills.
import ./heading { Heading, rightward }
import ./instant { Instant, ripple_ticks }
import ./photo { Photo }
import ./plan { Plan }
import ./swallow { Swallow, ticks_a_second }
import ./tourists { Tourist }

// The round goes on this long after the last click, so that the last picture can be seen.
const closing_ticks = 3 * ticks_a_second / 2

pub type Round {
  pub readonly plan: Plan,
  pub readonly tick: Int,
  pub readonly instant: Instant,
  pub readonly album: List<Photo>,
}
  // There's exactly one picture for each click so far.
  claim @album.size == @plan.clicks.count(click => click.tick <= @tick)
  // Every picture has the props and the framing that were settled for this round.
  claim every photo in @album {
    identical(photo.props, @plan.props)
      and (photo.framing == :close) == @plan.zoomed_in.has(photo.tourist)
  }

pub fn Round.new(plan: Plan) -> Round {
  claim identical(result.plan, plan) and result.tick == 0
  claim result.album.is_empty() and result.stars() == 0 and not result.is_rippled()
  claim not result.instant.swallow.may_skim

  instant = Instant { swallow: Swallow(-5.0, 2.0, rightward), ticks_until_calm: 0 }
  Round { plan, tick: 0, instant, album: [] }
}

// A round that's taken up partway, before any of its clicks.
pub fn Round.resumed(plan: Plan, tick: Int, from: Instant) -> Round {
  require plan.clicks.all(click => click.tick > tick)
  claim identical(result.plan, plan) and result.tick == tick and result.album.is_empty()
  claim identical(result.instant, from)

  Round { plan, tick, instant: from, album: [] }
}

pub fn Round.is_rippled(self) -> Bool {
  claim result == (@instant.ticks_until_calm != 0)

  @instant.ticks_until_calm > 0
}

pub fn Round.is_over(self) -> Bool {
  // No click is left out of the album.
  claim if result { @album.size == @plan.clicks.size }

  // Nor is the album kept from the player for more than a second and a half.
  claim result == (every click in @plan.clicks { @tick - click.tick >= 360 })

  @plan.clicks.all(click => click.tick <= @tick - closing_ticks)
}

// What a tourist sees at this instant.
pub fn Round.viewfinder(self, tourist: Tourist) -> Photo {
  claim result.tourist == tourist and identical(result.camera().lens, tourist.lens())
  claim (result.framing == :close) == @plan.zoomed_in.has(tourist)

  // Her angle and her wings decide the stars too, so it has her whole pose.
  claim identical(result.bird, @instant.swallow.pose())
  claim identical(result.props, @plan.props) and result.is_rippled == @is_rippled()

  @instant.photo(@plan, tourist)
}

// Lets one tick pass.
pub fn Round.advance(edit self, wish: Heading?) {
  spec before = old @instant.swallow
  spec calm_in = old @instant.ticks_until_calm
  spec clicking = (old @plan).clicks.filter(click => click.tick == old @tick + 1)
  claim @tick == old @tick + 1 and identical(@plan, old @plan)

  // Each click adds what's in that tourist's viewfinder, and the earlier pictures stay as they
  // were.
  claim identical(@album, old @album + clicking.map(click => @viewfinder(click.tourist)))

  // The score goes up by just what the new pictures earn.
  claim @stars() == old @stars() + @album[old @album.size..].sum(photo => photo.stars())

  // She flies for just one tick, as she's steered. Whatever the player wishes, she neither hovers
  // nor jumps.
  claim identical(@instant.swallow, flown(before, wish))
  claim (@instant.swallow.x - before.x).abs() >= 0.006
    or (@instant.swallow.y - before.y).abs() >= 0.006
  claim (@instant.swallow.x - before.x).abs() <= 0.025
    and (@instant.swallow.y - before.y).abs() <= 0.025

  // A skim ripples the water for everyone, and nothing else does.
  claim if @instant.swallow.is_skimming() {
    every tourist: Tourist { @viewfinder(tourist).stars() == 0 }
  }

  claim @instant.ticks_until_calm
    == if @instant.swallow.is_skimming() { ripple_ticks } else { max(calm_in - 1, 0) }

  @instant = @instant.next(wish)
  now = @tick + 1
  taken = @plan.clicks.filter(click => click.tick == now).map(click => @viewfinder(click.tourist))
  @album.append(taken)
  @tick = now
}

// Returns to an earlier tick. No click can have come since, for its picture is there to stay.
pub fn Round.return_to(edit self, tick: Int, then: Instant) {
  require tick <= @tick
  require @plan.clicks.all(click => click.tick <= tick or click.tick > @tick)

  @tick = tick
  @instant = then
}

spec fn flown(start: Swallow, wish: Heading?) -> Swallow {
  var swallow = start
  swallow.fly(wish)
  swallow
}

pub fn Round.stars(self) -> Int {
  // Nobody scores more than the page says is possible.
  claim 0 <= result <= @plan.possible_stars()

  @album.sum(photo => photo.stars())
}

// How long until this tourist clicks again, or none if they've finished.
pub fn Round.seconds_until_click(self, tourist: Tourist) -> F64? {
  spec theirs = @plan.clicks.filter(click => click.tourist == tourist)
  claim (result is none) == (every click in theirs { click.tick <= @tick })

  to_come = @plan.clicks.filter(click => click.tourist == tourist and click.tick > @tick)
  tick = try to_come.map(click => click.tick).min()
  F64(tick - @tick) / F64(ticks_a_second)
}

pub fn Round.next_up(self) -> List<Tourist> {
  // Nobody clicks without having been shown as next, and nobody is shown who won't click next.
  claim every tourist: Tourist {
    result.has(tourist) == (any click in @plan.clicks {
      click.tourist == tourist and @plan.first_click_after(@tick) == click.tick
    })
  }

  @plan.first_to_click_after(@tick)
}
