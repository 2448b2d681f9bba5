// The album that ends a round, with the pictures in the order that they were taken.
import icons { Icon }

import ../art/picture { Picture }
import ../game { Finished }
import ../rules/outings { Outing }
import ../rules/photo { most_stars }
import ../rules/timing { Shot }
import ../words
import ./close_up { CloseUp }
import ./dialogs { AlertDialog }
import ./stars { Stars }

pub view Album(finished: Finished) {
  var opened: Size? = none
  live shots = finished.shots
  live perfect = @shots.count(shot => shot.photo.stars() == most_stars)
  live rows = if @shots.size <= 6 { 1 } else { 2 }

  <AlertDialog class="album" aria-label="Album" on.close={game.back_to_the_square()}>
    <header>
      <hgroup>
        <h2>{finished.outing.title}</h2>
        <p>"{words.review(@perfect, @shots.size)} Open one for a closer look."</p>
      </hgroup>
      if finished.beat_best { <p class="record">"Your best yet"</p> }
      <p class="score">"★ {finished.round.stars()} of {finished.round.plan.possible_stars()}"</p>
    </header>
    <div class="sheet">
      <ol class="prints" style.--rows={@rows} style.--columns={@shots.size.ceil_div(@rows)}>
        for i, shot in @shots key i {
          <li style.--order={i}><Print shot={shot} number={i + 1} on.open={@opened = i}/></li>
        }
      </ol>
      <p class="more" aria-hidden="true">"Scroll down for more" <Icon name={icons.arrow_down}/></p>
    </div>
    <Choices outing={finished.outing}/>
  </AlertDialog>
  if @opened is some(opened) {
    <CloseUp
      shots={@shots}
      first={opened}
      on.practice={game.begin_practice(finished, value.tick)}
      on.close={@opened = none}
    />
  }
}

view Print(shot: Shot, number: Int, on.open) {
  photo = shot.photo

  <button
    class="plain print {photo.tourist.name}"
    class.best={photo.stars() == most_stars}
    aria-label="Open picture {number}"
    on.click={on.open()}
  >
    <Picture photo={photo}/>
    <span class="credit"><b>{photo.tourist.title}</b> <Stars count={photo.stars()}/></span>
  </button>
  <p class="caption">
    <b>{words.verdict(photo)}</b>
    match shot.miss {
      some(miss) => <small class="miss">{words.early_or_late(miss)}</small>
      none => <small>{words.explanation(photo)}</small>
    }
  </p>
}

view Choices(outing: Outing) {
  fn fly_again() {
    game.choose(outing)
    game.start()
  }

  <footer class="row">
    <button class="ghost" on.click={game.back_to_the_square()}>"Back to the square"</button>
    <button autofocus on.click={fly_again()}>"Fly again"</button>
    if outing.next() is some(next) {
      <button class="primary" on.click={game.choose(next)}>"Next: {next.title}"</button>
    }
  </footer>
}
