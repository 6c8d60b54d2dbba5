// What the pointer and the keys do on the table.
import ./bench
import ./globe
import ./picking { pick }
import ./point { Point }
import ./pose { stage_size }
import ./punching
import ./remarks
import ./ribbon { Spot }
import ./stencil { breadth }
import ./studio

// These are in the picture's units: how far the knife is moved to change the width by a tenth of a
// millimetre, and how far a press may wander and still be a click.
const travel_per_width = 9.0
const click_slop = 110.0

type Gesture = guiding(first_width: Int) | clicking | dragging

data Grip { pointer: Int, gesture: Gesture, start: Point, last: Point }

var grip: Grip? = none

// The spot of the ribbon that's being pointed at.
pub var aim: Spot? = none

// Whether the tool has been used since the aim last moved.
var has_acted = false

// A cutout that has just been made would otherwise be shown refusing itself. One that was refused
// is still shown, for as long as the page says why.
live is_previewing = punching.tool == :punch and (not @has_acted or remarks.is_cut_refused)

pub live trial = if @is_previewing {
  @aim.map(spot => studio.peel.try_punch(punching.punch, spot))
} else {
  none
}

live can_pare = punching.tool == :knife and not studio.is_pared and not bench.is_wound

const by_keys = "or use the arrow keys and Enter. Hold Shift for finer steps."

pub live hint: Text = match punching.tool {
  :knife if @can_pare =>
    "Press and hold the apple to pare it. Slide up for a thinner cut, and down for a wider one."
  :knife => "Drag the apple to turn it. Point at any mark to find its matching place."
  :punch => "Press the peel or the apple to cut a {punching.punch.motif.name} there, {by_keys}"
  :mend => "Press a cutout to close it up again, {by_keys}"
}

fn point_of(event: PointerEvent) -> Point {
  Point(event.x, event.y).times(stage_size.x / event.width)
}

// This takes in the knife too.
fn is_near_apple(point: Point) -> Bool { point.distance_to(globe.middle) < 1.6 * globe.radius }

pub fn press(event: PointerEvent) {
  if event.button != 0 or @grip is not none { return }
  point = point_of(event)
  var gesture = Gesture.clicking
  if @can_pare and is_near_apple(point) {
    gesture = :guiding(studio.width)
    @aim = none
    bench.start_paring()
  } else {
    aim_at(point)
  }

  @grip = Grip { pointer: event.id, gesture, start: point, last: point }
}

pub fn move(event: PointerEvent) {
  point = point_of(event)
  held = @grip else return aim_at(point)
  if held.pointer != event.id { return }

  if held.gesture is :guiding(first_width) {
    wish = first_width + ((point.y - held.start.y) / travel_per_width).round().to_int_clamped()

    // A hand may stay on the apple after the cut is through.
    if bench.is_paring { studio.hold_knife(wish, is_paring: true) }
  } else if held.gesture == :dragging or point.distance_to(held.start) > click_slop {
    drag(held, point)
    @grip = Grip { ..held, gesture: :dragging, last: point }
  }
}

fn drag(held: Grip, point: Point) {
  if not is_near_apple(held.start) { return aim_at(point) }
  @aim = none
  bench.turn_by(point.minus(held.last).times(1.0 / globe.radius))
}

pub fn release(event: PointerEvent) {
  held = @grip else return
  if held.pointer != event.id { return }
  let_go()
  if held.gesture == :clicking { use_tool() }
}

pub fn use_tool() {
  if @aim is some(spot) { punching.use_tool(spot) }
  @has_acted = true
}

pub fn let_go() {
  if @grip?.gesture is some(:guiding(_)) { bench.stop_paring() }
  @grip = none
}

pub fn look_away() { @aim = none }

fn aim_at(point: Point) {
  hit = pick(studio.peel, bench.pose, point) else return look_away()
  @aim = hit.spot
  @has_acted = false
  if hit.surface != :apple { bench.face(hit.spot) }
}

// With Shift, an arrow moves by one square, so the keys can reach all that a pointer can.
pub fn hear_arrow(event: KeyEvent) {
  if event.ctrl or event.alt or event.meta { return }
  (along, across) = if event.shift { (1.0, 1.0) } else { (25.0, 10.0) }
  match event.key {
    "ArrowLeft" => step_aim(-along, 0.0)
    "ArrowRight" => step_aim(along, 0.0)
    "ArrowUp" => step_aim(0.0, -across)
    "ArrowDown" => step_aim(0.0, across)
    else => return
  }

  event.prevent_default()
}

// Moves the aim by some of the stencil's squares. It starts in the middle of the ribbon.
fn step_aim(along: F64, across: F64) {
  ribbon = studio.peel.ribbon
  size = Point(F64(ribbon.length()), F64(breadth))
  from = @aim.map(spot => ribbon.square_at(spot)) else size.times(0.5)
  spot =
    ribbon.spot_of(Point((from.x + along).clamp(0.0, size.x), (from.y + across).clamp(0.0, size.y)))
  @aim = spot
  @has_acted = false
  bench.face(spot)
}

// New words or widths make a new ribbon, on which the old aim means nothing.
task lose_aim {
  restart on studio.message, studio.guides

  look_away()
}

// A button that's let go in another window is never reported. The knife stops however it was
// started, since it saves on every frame, which would erase what's done in that other window.
task lose_grip {
  loop {
    await Window.wait_for(["blur"])
    let_go()
    bench.stop_paring()
  }
}
