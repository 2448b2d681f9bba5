// How the swallow flies. She can be steered but never stopped: she gains speed in a dive, loses
// some in a climb, and can't turn on the spot.
import math { pi, tau }

import ./heading { Heading, leftward, rightward }
import ./pose { Pose }
import ./puddle
import ./space { Point }

// The game moves in fixed steps, so a round goes the same way at any frame rate.
pub const ticks_a_second = 240
const tick_seconds = 1.0 / 240.0

// The air that she keeps to, in meters.
pub const reach = 6.4
pub const floor = 0.15
pub const ceiling = 5.7

// Any lower than this, and her wings stir the water.
pub const skim_height = 0.5

// Speeds are in meters a second.
const slowest = 2.2
const cruising = 3.1
const fastest = 5.5
const turn_radius = 0.75
const edge_margin = 0.1
const highest_upward_loop = ceiling - edge_margin - 2.0 * turn_radius

// A wish that points 30 degrees or more below the level is a dive.
const dive = -0.5

pub type Swallow {
  pub readonly x: F64,
  pub readonly y: F64,
  pub readonly heading: Heading,
  pub readonly speed: F64,
  // How far she is through a wingbeat, in radians.
  wingbeat: F64,
  // Whether a side has taken over, and is looping her round to fly level and away from it.
  is_looping_back: Bool,
  // Whether she's been steered down, and has yet to pull out with room to spare over the water.
  pub readonly may_skim: Bool,
}
  claim @may_skim or @y >= skim_height
  claim -reach <= @x <= reach and floor <= @y <= ceiling
  claim slowest <= @speed <= fastest
  claim 0.0 <= @wingbeat <= tau

pub fn Swallow.new(x: F64, y: F64, heading: Heading) -> Swallow {
  require -reach <= x <= reach, floor <= y <= ceiling
  claim result.may_skim == (y < 1.0 or heading.y < 0.0)

  may_skim = y < 1.0 or heading.y < 0.0
  Swallow { x, y, heading, speed: cruising, wingbeat: 0.0, is_looping_back: false, may_skim }
}

pub fn Swallow.position(self) -> Point {
  claim result.x == @x and result.y == @y and result.z == 0.0

  Point { x: @x, y: @y }
}

pub fn Swallow.pose(self) -> Pose {
  claim identical(result.position, @position())
  claim identical(result.angle, @heading.angle())

  // Her wings never open wider than the guides leave room for. The prover can't follow a cosine.
  tested claim 0.6 <= result.spread <= 1.0

  Pose { position: @position(), angle: @heading.angle(), spread: 0.8 + 0.2 * @wingbeat.cos() }
}

pub fn Swallow.is_skimming(self) -> Bool {
  claim result == (@y < 0.5 and puddle.is_below(Point { x: @x, y: @y }))

  @y < skim_height and puddle.is_below(@position())
}

// Flies for one tick, turning toward the heading that's wished for, if there is one.
pub fn Swallow.fly(edit self, wish: Heading?) {
  // She can't hover.
  claim (@x - old @x).abs() >= 0.006 or (@y - old @y).abs() >= 0.006

  // Nor can she jump.
  claim (@x - old @x).abs() <= 0.025 and (@y - old @y).abs() <= 0.025

  // She goes the way that she ends up facing, at her speed.
  claim (@x - old @x - @heading.x * @speed / 240.0).abs() <= 1e-9
  claim (@y - old @y - @heading.y * @speed / 240.0).abs() <= 1e-9

  // Nothing but being steered down can take her into the water.
  spec is_steered_down = wish is some(wished) and wished.y < 0.0
  claim if not old @may_skim and not is_steered_down { not @may_skim and not @is_skimming() }

  // A player who does steer her down isn't kept from it.
  claim if is_steered_down { @may_skim }

  @is_looping_back = @has_to_loop_back(wish)
  @may_skim = @next_may_skim(wish)
  @heading = @next_heading(if @is_looping_back { @way_back() } else { wish })
  @change_speed()
  @move()
  @wingbeat = @next_wingbeat()
}

// She beats her wings hard in a climb, and all but glides in a dive.
fn Swallow.next_wingbeat(self) -> F64 {
  claim 0.0 <= result <= tau

  (@wingbeat + tau * (2.6 + 2.2 * @heading.y) * tick_seconds).floor_mod(tau)
}

fn Swallow.way_back(self) -> Heading {
  if @x < 0.0 { rightward } else { leftward }
}

// A side takes over just before she'd lose the room to turn back, and lets go once she has. If it
// only fended her off, she'd be left flying straight up or down it.
fn Swallow.has_to_loop_back(self, wish: Heading?) -> Bool {
  back = @way_back()
  if wish is some(wished) and (wished.x * back.x >= 0.0 or wished.y <= dive) { return false }
  if @is_looping_back { return @heading.turn_to(back).abs() > 1e-9 }

  (left, right) = loop_middles(@position(), @heading)
  middle = if @turn_to(back) >= 0.0 { left } else { right }
  @heading.x * back.x < 0.0 and reach - middle.x.abs() - turn_radius < edge_margin + @stride()
}

fn Swallow.next_may_skim(self, wish: Heading?) -> Bool {
  claim result or @y >= skim_height

  if wish is some(wished) and wished.y < 0.0 { return true }
  if not @may_skim { return false }

  // A dive that's no longer wished for runs its course, unless she's within a loop of a side.
  nears_side = @x * @heading.x > 0.0 and @x.abs() > reach - edge_margin - 2.0 * turn_radius
  if @heading.y < -1e-9 and not nears_side { return true }
  (left, right) = room_to_loop(@position(), @heading, skim_height)
  max(left, right) < edge_margin / 2.0
}

// Unless she's been steered down, her air ends where she would start to skim.
fn Swallow.lowest(self) -> F64 {
  if @may_skim { floor } else { skim_height }
}

// She turns as wished, unless that would leave her no room to turn from an edge.
fn Swallow.next_heading(self, wish: Heading?) -> Heading {
  sharpest = @stride() / turn_radius
  turn = wish.map(wished => @turn_to(wished)) else 0.0
  wished = @heading.turned_by(turn.clamp(-sharpest, sharpest))
  ahead = @position() + Point { x: wished.x, y: wished.y } * @stride()

  (left, right) = room_to_loop(@position(), @heading, @lowest())
  (left_ahead, right_ahead) = room_to_loop(ahead, wished, @lowest())
  if max(left_ahead, right_ahead) >= min(edge_margin, max(left, right)) { return wished }
  @heading.turned_by(if left >= right { sharpest } else { -sharpest })
}

// She takes the shorter way round, except that when her goal is about dead behind her she loops
// upward, or downward if she's high. Otherwise a hair's breadth would decide whether she skims.
fn Swallow.turn_to(self, wish: Heading) -> F64 {
  lean = 0.35 * @heading.x * (highest_upward_loop - @y).clamp(-1.0, 1.0)
  (@heading.turn_to(wish) + pi - lean).floor_mod(tau) - pi + lean
}

// How far her tightest loop would pass from the nearest edge, to her left and to her right.
fn room_to_loop(position: Point, heading: Heading, lowest: F64) -> (F64, F64) {
  (left, right) = loop_middles(position, heading)
  (room_around(left, lowest), room_around(right, lowest))
}

fn loop_middles(position: Point, heading: Heading) -> (Point, Point) {
  to_left = Point { x: -heading.y, y: heading.x } * turn_radius
  (position + to_left, position - to_left)
}

fn room_around(middle: Point, lowest: F64) -> F64 {
  min(reach - middle.x.abs(), min(middle.y - lowest, ceiling - middle.y)) - turn_radius
}

fn Swallow.stride(self) -> F64 { @speed * tick_seconds }

fn Swallow.change_speed(edit self) {
  gravity = -3.2 * @heading.y
  effort = 1.6 * (cruising - @speed)
  @speed = (@speed + (gravity + effort) * tick_seconds).clamp(slowest, fastest)
}

// If she's set down too near an edge to turn, she glances off it, since to stop would be to hover.
fn Swallow.move(edit self) {
  claim (@x - old @x).abs() >= 0.006 or (@y - old @y).abs() >= 0.006
  claim (@x - old @x).abs() <= 0.025 and (@y - old @y).abs() <= 0.025
  claim (@x - old @x - @heading.x * @speed / 240.0).abs() <= 1e-9
  claim (@y - old @y - @heading.y * @speed / 240.0).abs() <= 1e-9

  stride = @stride()
  if (@x + @heading.x * stride).abs() > reach { @heading = @heading.flipped_across() }
  if not (@lowest() <= @y + @heading.y * stride <= ceiling) { @heading = @heading.flipped_up() }
  @x += @heading.x * stride
  @y += @heading.y * stride
}
