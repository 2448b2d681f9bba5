// Which way the player wants to fly: along the keys that are held, or else toward the pointer.
import ./rules/space { Point }
import ./rules/steering { Steering }

// The way that each key pushes her, for as long as it's held.
var held_keys = Map<Text, Point>()
var pointer: Point? = none

// Until the player has steered, she flies round the square by herself.
pub var has_steered = false

pub fn steering() -> Steering {
  if @held_keys.is_empty() and @pointer is some(target) { return :toward(target) }
  var total = Point {}
  for _, push in @held_keys { total = total + push }
  :push(total)
}

pub fn hold_key(code: Str, push: Point) {
  @held_keys[code] = push
  @has_steered = true
  drop_pointer()
}

pub fn release_key(code: Str) { @held_keys.swap_remove(code) }
pub fn release_all_keys() { @held_keys.clear() }

pub fn point_at(target: Point) {
  @pointer = target
  @has_steered = true
}

// It's then ignored until it moves. Keys that are held still count.
pub fn drop_pointer() { @pointer = none }

pub fn forget_having_steered() { @has_steered = false }
