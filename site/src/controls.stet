// Which way the player wants to fly: along the keys that are held, or else toward the pointer.
import ./rules/heading { Heading }
import ./rules/space { Point }

// These are physical keys, so W, A, S and D are in the same place on any keyboard.
table push_of(code: Str) -> Point? {
  "ArrowLeft" or "KeyA"  => Point { x: -1.0 }
  "ArrowRight" or "KeyD" => Point { x: 1.0 }
  "ArrowUp" or "KeyW"    => Point { y: 1.0 }
  "ArrowDown" or "KeyS"  => Point { y: -1.0 }
  else                   => none
}

var held_keys = Set<Text>()
var pointer: Point? = none
pub var has_steered = false

pub fn wish(from: Point) -> Heading? {
  var push = Point {}
  for code in @held_keys { push = push + (push_of(code) else Point {}) }
  if @held_keys.is_empty() and @pointer is some(target) { push = target - from }
  Heading.along(push.x, push.y)
}

pub fn press(event: KeyEvent) {
  if push_of(event.code) is none { return }
  event.prevent_default()
  @held_keys.add(event.code)
  @pointer = none
  @has_steered = true
}

pub fn release(event: KeyEvent) { @held_keys.swap_remove(event.code) }

// A dialog that Escape leads to needs this, or the same press would go on to close it.
pub fn ignore_held_escape(event: KeyEvent) {
  if event.key == "Escape" and event.repeat { event.prevent_default() }
}

pub fn point_at(target: Point) {
  @pointer = target
  @has_steered = true
}

pub fn let_go() {
  @held_keys = Set<Text>()
  @pointer = none
  @has_steered = false
}
