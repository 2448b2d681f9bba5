// The strip along the bottom, where an outing is chosen.
import ../game
import ../rules/outings { Outing }

pub view Bar() {
  <footer class="bar"><Outings/></footer>
}

view Outings() {
  <div class="outings" role="group" aria-label="Outings">
    for outing in Outing.all {
      <button
        class="plain outing at-{outing.name}"
        aria-label={outing.title}
        aria-pressed={outing == game.outing}
        on.click={game.choose(outing)}
      >
        <b>{outing.title}</b>
        <small>"{outing.plan().clicks.size} pictures"</small>
      </button>
    }
  </div>
}
