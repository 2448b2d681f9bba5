import widgets/dialog

import ../controls
import ../game

pub view Paused() {
  <dialog.Dialog
    aria-label="Paused"
    on.close={game.resume()}
    on.keydown={controls.press_in_dialog(event)}
  >
    <h2>"Everyone holds still"</h2>
    <p>{game.staged.advice}</p>
    <footer class="row">
      <button class="ghost" on.click={game.choose(game.outing)}>"Back to the square"</button>
      <button on.click={game.start_over()}>"Start over"</button>
      <button class="primary" autofocus on.click={game.resume()}>"Keep flying"</button>
    </footer>
  </dialog.Dialog>
}
