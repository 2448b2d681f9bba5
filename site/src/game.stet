// The game's state, and the loop that keeps it moving.
import ./controls
import ./rules/flight { Flight }
import ./rules/outings { Outing }
import ./rules/pace { Pace }
import ./rules/plan { Plan }
import ./rules/practice { Start }
import ./rules/rewind
import ./rules/round { Round }
import ./rules/swallow { ticks_a_second }
import ./rules/timing { Shot }
import ./rules/tour
import ./rules/wake { Wake }
import ./saved
import ./sound

// The beeps come this long before a click, so that the three fall on a beat.
const ticks_of_warning = [ticks_a_second, ticks_a_second / 2]

// While she warms up, the viewfinders work but nobody clicks.
pub type Phase = warming_up | flying | paused | finished

// A round that was flown to its end, and whether it did better than every earlier one.
pub data Finished {
  outing: Outing,
  round: Round,
  flight: Flight,
  shots: List<Shot>,
  beat_best: Bool,
}

// Another go at one click of the last album, which took these pictures.
pub data Practice { outing: Outing, start: Start, originals: List<Shot> }

pub var phase = Phase.warming_up
pub var outing = Outing.dawn
pub var round = warm_up(Outing.dawn)
pub var wake = Wake()

// A warm-up has no end, so its flight isn't kept.
var flight = Flight(@round)

pub var last_finished: Finished? = none
var is_looking_back = false

// During a practice, the round and its phases are the practice's.
pub var practice: Practice? = none

// She waits for "Go" at the start of each try at a practice, and after going back.
pub var is_held = false

// The round whose album is open, either as it ends or later, from the square.
pub live on_show = if (@phase == :finished and @practice is none) or @is_looking_back {
  @last_finished
} else {
  none
}

// The pictures of a try at a practice, once it's over.
pub live retakes = if @phase == :finished and @practice is not none {
  some(timing.shots(@round, @flight))
} else {
  none
}

// The outing that's on the stage, which in a practice needn't be the one that's chosen.
pub live staged = @practice?.outing else @outing
pub live plan = @staged.plan()
pub live next_click = @round.plan.first_click_after(@round.tick)
pub live next_up = @round.next_up()
pub live up_afterward = @next_click.map(tick => @round.plan.first_to_click_after(tick)) else []

// The stage and the guides are drawn from `plan`, and the pictures from the round's.
tested claim @round.plan.props == @plan.props and @round.plan.zoomed_in == @plan.zoomed_in
tested claim if @phase != :warming_up and @practice is none { @round.plan.clicks == @plan.clicks }

tested claim if @practice is some(practice) {
  @round.plan.clicks == @plan.clicks.filter(click => click.tick == practice.originals[0].tick)
}

// The album is only shown once every click has its picture.
tested claim if @phase == :finished { @round.album.size == @round.plan.clicks.size }

tested claim if @on_show is some(shown) {
  shown.round.album.size == shown.outing.plan().clicks.size
}

fn warm_up(at: Outing) -> Round { Round(Plan { ..at.plan(), clicks: [] }) }

pub fn choose(chosen: Outing) {
  controls.start_afresh()
  @outing = chosen
  @round = warm_up(chosen)
  @wake = Wake()
  @phase = :warming_up
  @is_looking_back = false
  @practice = none
  @is_held = false
}

pub fn reopen_album() { @is_looking_back = true }

pub fn start() {
  sound.wake_up()
  controls.start_afresh()
  @round = Round(@plan)
  @flight = Flight(@round)
  @wake = Wake()
  @phase = :flying
  @is_held = false
}

pub fn begin_practice(finished: Finished, click_tick: Int) {
  @practice = Practice {
    outing: finished.outing,
    start: Start(finished.round.plan, finished.flight, click_tick),
    originals: finished.shots.filter(shot => shot.tick == click_tick),
  }

  @is_looking_back = false
  start_over()
}

pub fn start_over() {
  begun = @practice else return start()
  @round = begun.start.round
  @wake = begun.start.wake
  @flight = Flight(@round, wake: @wake)
  @phase = :flying
  @is_held = true
}

pub fn go_back() {
  rewind.go_back(edit @round, edit @flight)
  @wake = @flight.wake_at(@round.tick)
  @phase = :flying
  @is_held = true
}

pub fn go() {
  sound.wake_up()
  controls.start_afresh()
  @is_held = false
}

pub fn back_to_the_album() {
  choose(@outing)
  reopen_album()
}

pub fn pause() {
  controls.start_afresh()
  if @phase == :flying { @phase = :paused }
}

pub fn resume() {
  if @phase == :paused { @phase = :flying }
}

fn finish() {
  beat_best = saved.best(@outing).map(best => @round.stars() > best) else false
  shots = timing.shots(@round, @flight)
  @last_finished = Finished { outing: @outing, round: @round, flight: @flight, shots, beat_best }
  saved.record(@outing, @round.stars())
  @phase = :finished
}

fn tick() {
  is_touring = @phase == :warming_up and not controls.has_steered
  wish = if is_touring {
    tour.wish(@round)
  } else {
    controls.steering().wish(@round.instant.swallow.position())
  }

  (pictures_before, was_rippled) = (@round.album.size, @round.is_rippled())
  @round.advance(wish)
  @wake.follow(@round.instant.swallow, @round.tick)
  if @phase == :flying { @flight.follow(@round) }

  if @round.is_rippled() and not was_rippled { sound.splash() }
  for photo in @round.album[pictures_before..] { sound.shutter(photo.stars()) }
  if @next_click is some(click) and ticks_of_warning.has(click - @round.tick) { sound.beep() }
}

task fly {
  run while @phase is :warming_up | :flying and not @is_looking_back and not @is_held

  var last_frame = await Window.next_frame()
  var pace = Pace()
  loop {
    now = await Window.next_frame()
    for _ in 0..pace.ticks_for(now - last_frame) { tick() }
    last_frame = now
    if @phase == :flying and @round.is_over() {
      if @practice is none { finish() } else { @phase = :finished }
    }
  }
}

// The round waits while the player is in another window, where a key that's let go isn't reported.
task notice_leaving {
  loop {
    await Window.wait_for(["blur"])
    controls.release_all()
    if not @is_held { pause() }
  }
}
