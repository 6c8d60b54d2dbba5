// How the apple and its peel are moving.
import math { pi, tau }
import ./globe { Globe }
import ./history
import ./point { Point }
import ./pose { Pose, globe_for, settled }
import ./ribbon { Spot }
import ./studio

const ribs_a_second = 34.0

// The share of the peel that's wound on or off in a second.
const winding_speed = 0.42

// In radians a second.
const leisurely = 1.5
const brisk = 8.0

// How much of the peel is off the apple, and how far the apple is turned from where the knife
// would have it.
pub var off = resting(studio.design.pared)
var turned = Globe {}

pub var is_paring = false
var wants_winding = false
var wanted_turn = Globe {}
var turning_speed = brisk

pub live is_wound = @wants_winding and not studio.is_whole
live wanted_off = if @is_wound { 0.0 } else { resting(studio.design.pared) }

// The apple can't be turned while a peel joins it to the table.
live will_be_free = (@wanted_off == 0.0 or @wanted_off == settled) and not @is_paring
live is_free = @will_be_free and @off == @wanted_off
live allowed_turn = if @will_be_free { @wanted_turn } else { Globe {} }

live has_caught_up = @off == @wanted_off and @turned == @allowed_turn

pub live pose = Pose(studio.peel, @off, @turned)

fn resting(pared: F64) -> F64 {
  if pared == 1.0 { settled } else { pared }
}

pub fn start_paring() {
  if studio.is_pared { return }
  unwind()
  @is_paring = true
}

pub fn stop_paring() {
  @is_paring = false
  history.hear(:knife_put_down)
}

// Once the peel is on, the apple turns once round to show its words.
pub fn wind_back() {
  stop_paring()
  @wants_winding = true
  @wanted_turn = Globe { spin: tau }
  @turning_speed = leisurely
}

pub fn unwind() {
  @wants_winding = false
  @turned.spin = shorter_way(@turned.spin)
  @wanted_turn = Globe {}
  @turning_speed = brisk
}

pub fn pare_again() {
  stop_paring()
  unwind()
  studio.pare_again()
}

// Rolls the apple as a hand would that moved this many of its radii.
pub fn turn_by(drag: Point) {
  if not @is_free { return }
  @turned = Globe { spin: @turned.spin - drag.x, tilt: within_reach(@turned.tilt + drag.y) }
  @wanted_turn = @turned
}

// Brings a spot of the ribbon's matching place round to the front.
pub fn face(spot: Spot) {
  if not @is_free { return }
  (place, held) = (studio.peel.ribbon.place_of(spot), globe_for(studio.peel, @off))
  @wanted_turn = Globe {
    spin: @turned.spin + shorter_way(place.round - @pose.globe.spin),
    tilt: within_reach(0.6 * (pi / 2.0 - place.down) + 0.1 - held.tilt),
  }

  @turning_speed = brisk
}

fn within_reach(tilt: F64) -> F64 { tilt.clamp(-1.2, 0.6) }

fn shorter_way(angle: F64) -> F64 { (angle + pi).floor_mod(tau) - pi }

task move {
  run while @is_paring or not @has_caught_up

  var last_frame = await Window.next_frame()
  loop {
    now = await Window.next_frame()

    // A hidden tab gets no frames, and the knife shouldn't leap when it's shown again.
    seconds = min(now - last_frame, 250.0) / 1000.0
    last_frame = now
    if @is_paring and @has_caught_up { pare(seconds) } else { catch_up(seconds) }
  }
}

fn pare(seconds: F64) {
  knife = Spot { rib: @pose.knife + ribs_a_second * seconds, across: 0.5 }
  is_through = knife.rib >= studio.peel.ribbon.last_rib()
  studio.pare_to(if is_through { 1.0 } else { studio.peel.ribbon.place_of(knife).down / pi })
  @off = studio.design.pared
  if studio.is_pared { stop_paring() }
}

fn catch_up(seconds: F64) {
  if Window.matches_media("(prefers-reduced-motion: reduce)") {
    @off = @wanted_off
    @turned = @allowed_turn
  } else if @off == @wanted_off {
    turn_toward(@allowed_turn, @turning_speed * seconds)
  } else if @turned != Globe {} {
    // The peel can only move while the apple faces the knife.
    @turned.spin = shorter_way(@turned.spin)
    turn_toward(Globe {}, brisk * seconds)
  } else {
    @off = approach(@off, @wanted_off, winding_speed * seconds)
  }
}

fn turn_toward(goal: Globe, step: F64) {
  @turned = Globe {
    spin: approach(@turned.spin, goal.spin, step),
    tilt: approach(@turned.tilt, goal.tilt, step),
  }
}

fn approach(from: F64, to: F64, step: F64) -> F64 { to.clamp(from - step, from + step) }
