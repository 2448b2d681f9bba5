// What the keys and the pointer do, on every screen, and what happens when the window is left.
import browser

import ./controls
import ./game
import ./rules/space { Point }

// These are physical keys, so W, A, S and D are in the same place on any keyboard.
table push_of(code: Str) -> Point? {
  "ArrowLeft" or "KeyA"  => Point { x: -1.0 }
  "ArrowRight" or "KeyD" => Point { x: 1.0 }
  "ArrowUp" or "KeyW"    => Point { y: 1.0 }
  "ArrowDown" or "KeyS"  => Point { y: -1.0 }
  else                   => none
}

fn is_browser_shortcut(event: KeyEvent) -> Bool { event.ctrl or event.meta or event.alt }

// The page passes its keys here, and so does each kind of dialog in views/dialogs.stet.
pub fn press(event: KeyEvent) {
  push = push_of(event.code) else return
  if is_browser_shortcut(event) { return }
  controls.hold_key(event.code, push)

  // In a dialog the key scrolls, though it steers her too if it's still held when she flies on.
  if not game.has_dialog { event.prevent_default() }
}

pub fn release(event: KeyEvent) { controls.release_key(event.code) }

// A tooltip keeps Escape from the page's own handlers, so this hears a key before anything else
// can.
pub fn listen_for_escape_and_p() {
  window.on_keydown(event => {
    pressed = KeyEvent {
      key: event.key,
      repeat: event.repeat,
      ctrl: event.ctrl_key,
      meta: event.meta_key,
      alt: event.alt_key,
    }

    // Otherwise the press of Escape that led to a dialog would go on to close it.
    if game.has_dialog and pressed.key == "Escape" and pressed.repeat { event.prevent_default() }

    if game.can_pause and asks_to_pause(pressed) {
      event.prevent_default()
      game.pause()
    }
  }, capture: true)
}

fn asks_to_pause(event: KeyEvent) -> Bool {
  event.key is "Escape" | "p" | "P" and not event.repeat and not is_browser_shortcut(event)
}

// The pointer counts only while she's moving. A finger that was already down goes on reaching the
// stage, even from behind a dialog.
pub fn point_at(target: Point) {
  if game.is_moving { controls.point_at(target) }
}

// The round waits while the player is in another window, where a key that's let go isn't reported.
task notice_leaving {
  loop {
    await Window.wait_for(["blur"])
    controls.release_all_keys()
    controls.drop_pointer()
    controls.forget_having_steered()
    if not game.is_held { game.pause() }
  }
}
