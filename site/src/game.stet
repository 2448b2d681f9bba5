// The game's state, and the loop that keeps it moving.
import ./controls
import ./rules/flight { Flight }
import ./rules/outings { Outing }
import ./rules/pace { Pace }
import ./rules/plan { Plan }
import ./rules/practice { Start }
import ./rules/rewind
import ./rules/round { Round }
import ./rules/swallow { ticks_a_second }
import ./rules/timing { Shot }
import ./rules/tour
import ./rules/wake { Wake }
import ./saved
import ./sound

// The beeps come this long before a click, so that the three fall on a beat.
const ticks_of_warning = [ticks_a_second, ticks_a_second / 2]

// Which screen is showing. A practice is held, flown and paused just as a round is, and in a round
// `practice` is none.
pub type Screen =
  // She warms up here. The viewfinders work, but nobody clicks.
  | square
  // She waits for "Go" at the start of each try at a practice, and after going back.
  | held(practice: Practice?)
  | flying(practice: Practice?)
  | paused(practice: Practice?, was_held: Bool)
  // A round ends in its album, and a try at a practice in a comparison.
  | album
  | comparison(practice: Practice, retakes: List<Shot>)
  // This is the last album again, with the square behind it.
  | reopened_album

// A round that was flown to its end, and whether it did better than every earlier one.
pub data Finished {
  outing: Outing,
  round: Round,
  flight: Flight,
  shots: List<Shot>,
  beat_best: Bool,
}

// Another go at one click of the last album, which took these pictures.
pub data Practice { outing: Outing, start: Start, originals: List<Shot> }

pub var screen = Screen.square
pub var outing = Outing.dawn
pub var last_finished: Finished? = none

// What's on the stage, whether that's a warm-up, a round or a practice.
pub var round = warm_up(Outing.dawn)
pub var wake = Wake()

// A warm-up has no end, so its flight isn't kept.
var flight = Flight(@round)

pub live is_warming_up = @screen is :square | :reopened_album
pub live is_held = @screen is :held(_) | :paused(_, true)
pub live is_moving = @screen is :square | :flying(_)
pub live can_pause = @screen is :flying(_) | :held(_)
pub live has_dialog = @screen is :paused(_, _) | :album | :comparison(_, _) | :reopened_album

pub live practice = match @screen {
  :held(practice) | :flying(practice) | :paused(practice, _) => practice
  :comparison(practice, _) => some(practice)
  :square | :album | :reopened_album => none
}

pub live open_album = if @screen is :album | :reopened_album { @last_finished } else { none }

// The outing that's on the stage, which in a practice needn't be the one that's chosen.
pub live staged = @practice?.outing else @outing
pub live plan = @staged.plan()
pub live next_click = @round.plan.first_click_after(@round.tick)
pub live next_up = @round.next_up()
pub live up_afterward = @next_click.map(tick => @round.plan.first_to_click_after(tick)) else []

// The stage and the guides are drawn from `plan`, and the pictures from the round's.
tested claim @round.plan.props == @plan.props and @round.plan.zoomed_in == @plan.zoomed_in
tested claim if not @is_warming_up and @practice is none { @round.plan.clicks == @plan.clicks }

tested claim if @practice is some(practice) {
  @round.plan.clicks == @plan.clicks.filter(click => click.tick == practice.originals[0].tick)
}

// The album is only shown once every click has its picture.
tested claim if @screen is :album | :comparison(_, _) {
  @round.album.size == @round.plan.clicks.size
}

tested claim if @open_album is some(shown) {
  shown.round.album.size == shown.outing.plan().clicks.size
}

fn warm_up(at: Outing) -> Round { Round(Plan { ..at.plan(), clicks: [] }) }

// Every change of screen comes this way. The pointer may have left its last place by the time that
// she moves again, so it's dropped.
fn show(take next: Screen) {
  controls.drop_pointer()
  @screen = next
}

fn put_on_stage(take from: Round, take its_wake: Wake = Wake()) {
  @round = from
  @wake = its_wake
  @flight = Flight(@round, wake: @wake)
}

pub fn choose(chosen: Outing) {
  @outing = chosen
  back_to_the_square()
}

pub fn back_to_the_square() {
  controls.forget_having_steered()
  put_on_stage(warm_up(@outing))
  show(:square)
}

pub fn reopen_album() { show(:reopened_album) }

pub fn back_to_the_album() {
  back_to_the_square()
  reopen_album()
}

pub fn start() {
  sound.wake_up()
  put_on_stage(Round(@outing.plan()))
  show(:flying(none))
}

pub fn begin_practice(finished: Finished, click_tick: Int) {
  begin_try(Practice {
    outing: finished.outing,
    start: Start(finished.round.plan, finished.flight, click_tick),
    originals: finished.shots.filter(shot => shot.tick == click_tick),
  })
}

fn begin_try(take at: Practice) {
  put_on_stage(at.start.round, its_wake: at.start.wake)
  show(:held(at))
}

pub fn start_over() {
  if @practice is some(practice) { begin_try(practice) } else { start() }
}

pub fn go_back() {
  rewind.go_back(edit @round, edit @flight)
  @wake = @flight.wake_at(@round.tick)
  show(:held(@practice))
}

pub fn go() {
  sound.wake_up()
  show(:flying(@practice))
}

pub fn pause() {
  if @can_pause { show(:paused(@practice, @is_held)) }
}

pub fn resume() {
  if @screen is :paused(_, _) {
    show(if @is_held { :held(@practice) } else { :flying(@practice) })
  }
}

fn finish() {
  beat_best = saved.best(@outing).map(best => @round.stars() > best) else false
  shots = timing.shots(@round, @flight)
  @last_finished = Finished { outing: @outing, round: @round, flight: @flight, shots, beat_best }
  saved.record(@outing, @round.stars())
  show(:album)
}

fn tick() {
  is_touring = @is_warming_up and not controls.has_steered
  wish = if is_touring {
    tour.wish(@round)
  } else {
    controls.steering().wish(@round.instant.swallow.position())
  }

  (pictures_before, was_rippled) = (@round.album.size, @round.is_rippled())
  @round.advance(wish)
  @wake.follow(@round.instant.swallow, @round.tick)
  if not @is_warming_up { @flight.follow(@round) }

  if @round.is_rippled() and not was_rippled { sound.splash() }
  for photo in @round.album[pictures_before..] { sound.shutter(photo.stars()) }
  if @next_click is some(click) and ticks_of_warning.has(click - @round.tick) { sound.beep() }
}

task fly {
  run while @is_moving

  var last_frame = await Window.next_frame()
  var pace = Pace()
  loop {
    now = await Window.next_frame()
    for _ in 0..pace.ticks_for(now - last_frame) { tick() }
    last_frame = now
    if @screen is :flying(_) and @round.is_over() {
      match @practice {
        none => finish()
        some(practice) => show(:comparison(practice, timing.shots(@round, @flight)))
      }
    }
  }
}
