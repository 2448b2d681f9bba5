// The strip along the bottom. It offers the outings, and during one it lists the clicks in order.
import icons { Icon }

import ../game
import ../rules/outings { Outing }
import ../saved
import ../sound
import ./stars { Stars }

pub view Bar() {
  <footer class="bar">
    if game.is_warming_up {
      <Outings/>
      <button class="primary start" autofocus on.click={game.start()}>"Take off"</button>
      if game.last_finished is not none {
        <button class="plain last-album" on.click={game.reopen_album()}>"Last album"</button>
      }
    } else {
      <Film/>
      <p class="total" role="status">
        if game.practice is none {
          "★ {game.round.stars()} of {game.plan.possible_stars()}"
        } else {
          "Practice"
        }
      </p>
      if game.is_held {
        <button id="go" class="primary start" autofocus on.click={game.go()}>"Go"</button>
      }
    }
    <Tools/>
  </footer>
}

view Film() {
  <ol class="film" aria-label="The clicks, in order">
    for i, click in game.round.plan.clicks key i {
      <li class={click.tourist.name} class.next={game.next_click == click.tick}>
        <b>{click.tourist.title}</b>
        if game.round.album.get(i) is some(photo) { <Stars count={photo.stars()}/> }
      </li>
    }
  </ol>
}

view Outings() {
  <div class="outings" role="group" aria-label="Outings">
    for outing in Outing.all {
      <button
        class="plain outing at-{outing.name}"
        aria-label={outing.title}
        aria-pressed={outing == game.outing}
        on.click={game.choose(outing)}
      >
        <b>{outing.title}</b>
        <small>
          match saved.best(outing) {
            some(stars) => "★ {stars} of {outing.plan().possible_stars()}"
            none => "{outing.plan().clicks.size} pictures"
          }
        </small>
      </button>
    }
  </div>
}

view Tools() {
  <div class="tools">
    if not game.is_warming_up {
      <button
        class="plain tool"
        aria-label="Pause"
        data-tip="Pause"
        data-tip-keys="P"
        on.click={game.pause()}
        // A tap sends no click while another finger is down, so the touch itself pauses.
        on.touchstart.prevent={game.pause()}
      >
        <Icon name={icons.pause}/>
      </button>
    }
    <Toggle label="Guides" is_on={saved.shows_guides} on.flip={saved.toggle_guides()}>
      <Icon name={if saved.shows_guides { icons.eye } else { icons.eye_off }}/>
    </Toggle>
    <Toggle label="Sound" is_on={saved.has_sound} on.flip={sound.toggle()}>
      <Icon name={if saved.has_sound { icons.volume_2 } else { icons.volume_x }}/>
    </Toggle>
  </div>
}

view Toggle(label: Str, is_on: Bool, on.flip, children: view()) {
  <button
    class="plain tool"
    aria-label={label}
    data-tip="Turn the {label.lower_ascii()} {if is_on { "off" } else { "on" }}"
    aria-pressed={is_on}
    on.click={on.flip()}
  >
    children()
  </button>
}
