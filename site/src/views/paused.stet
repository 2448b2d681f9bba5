import ../game
import ../rules/rewind { click_in_the_way }
import ./dialogs { AlertDialog }

// If she's held already, "Go" doesn't appear anew, so it wouldn't take the focus by itself.
fn go_back_and_offer_go() {
  game.go_back()
  Window.focus("go")
}

pub view Paused() {
  // A click that isn't on a button neither ends the pause nor takes the focus from its buttons.
  <AlertDialog
    class="paused"
    aria-label="Paused"
    on.close={game.resume()}
    on.mousedown={event.prevent_default()}
  >
    <h2>"Everyone holds still"</h2>
    <p>{game.staged.advice}</p>
    if click_in_the_way(game.round) is not none {
      <p>"A picture stays once it's taken, so going back stops at the last click."</p>
    }
    <footer class="row">
      <button class="ghost" on.click={game.back_to_the_square()}>"Back to the square"</button>
      <button on.click={game.start_over()}>"Start over"</button>
      <button on.click={go_back_and_offer_go()}>"Back two seconds"</button>
      <button class="primary" autofocus on.click={game.resume()}>"Keep flying"</button>
    </footer>
  </AlertDialog>
}
