// Stet's two kinds of dialog, made to pass their keys on. Otherwise the page wouldn't hear a key
// that goes down in one.
import widgets/dialog

import ../input

// A click outside closes it.
pub view Dialog(on.close, children: view(), ...dialog) {
  <dialog.Dialog on.close={on.close()} on.keydown={input.press(event)} ...>
    children()
  </dialog.Dialog>
}

// A click outside does nothing, so a stray one from a player who's still steering can't close it.
pub view AlertDialog(on.close, children: view(), ...dialog) {
  <dialog.AlertDialog on.close={on.close()} on.keydown={input.press(event)} ...>
    children()
  </dialog.AlertDialog>
}
