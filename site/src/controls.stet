// Which way the player wants to fly: along the keys that are held, or else toward the pointer.
import ./rules/space { Point }
import ./rules/steering { Steering }

// These are physical keys, so W, A, S and D are in the same place on any keyboard.
table push_of(code: Str) -> Point? {
  "ArrowLeft" or "KeyA"  => Point { x: -1.0 }
  "ArrowRight" or "KeyD" => Point { x: 1.0 }
  "ArrowUp" or "KeyW"    => Point { y: 1.0 }
  "ArrowDown" or "KeyS"  => Point { y: -1.0 }
  else                   => none
}

var held_keys = Set<Text>()
var pointer: Point? = none
pub var has_steered = false

pub fn steering() -> Steering {
  if @held_keys.is_empty() and @pointer is some(target) { return :toward(target) }
  var push = Point {}
  for code in @held_keys { push = push + (push_of(code) else Point {}) }
  :push(push)
}

fn is_browser_shortcut(event: KeyEvent) -> Bool { event.ctrl or event.meta or event.alt }

pub fn press(event: KeyEvent) {
  if push_of(event.code) is none or is_browser_shortcut(event) { return }
  event.prevent_default()
  @held_keys.add(event.code)
  @pointer = none
  @has_steered = true
}

pub fn release(event: KeyEvent) { @held_keys.swap_remove(event.code) }

// The page doesn't hear a key that goes down in a dialog, so every dialog passes its keys here.
pub fn press_in_dialog(event: KeyEvent) {
  // Otherwise the press of Escape that led to a dialog would go on to close it.
  if event.key == "Escape" and event.repeat { event.prevent_default() }

  // It may still be held when she flies on. Until then it's the dialog's, to scroll with.
  if push_of(event.code) is not none and not is_browser_shortcut(event) {
    @held_keys.add(event.code)
  }
}

pub fn point_at(target: Point) {
  @pointer = target
  @has_steered = true
}

// The pointer may have left its last place, so it's ignored until it moves. Held keys still count.
pub fn start_afresh() {
  @pointer = none
  @has_steered = false
}

pub fn release_all() { @held_keys = Set<Text>() }
