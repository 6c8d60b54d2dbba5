// Where each part of the peel is, when some of it has come off the apple.
//
// The first coil grows at the knife and drifts to its place on the table. From then on the peel is
// laid along its own outline, and a length of it hangs in the air between there and the knife.
import ./drawings { a4_size }
import ./globe { Globe }
import ./peel { Peel }
import ./point { Bounds, Placement, Point, fit, heading, mix }
import ./ribbon { Spot }

// How much has come off runs from 0, through 1 as the knife leaves the base, to this once the tail
// has fallen.
pub const settled = 1.45

// The table is drawn as large as a picture to keep, so that every tab's picture has the same shape.
pub const stage_size = a4_size

const table_frame = Bounds { low: Point(450.0, 900.0), high: Point(10_900.0, 8050.0) }
const table_slope = 0.62

// What's above this point and to its right is kept for the apple.
const apple_corner = globe.middle.plus(Point(-1.15, 1.05).times(globe.radius))

// In the apple's radii.
const longest_span = 3.3

// The plan is the outline on the table in which the whole peel will come to rest.
pub type Surface = apple | air | table | plan

pub type Pose {
  pub readonly globe: Globe,
  // The ribs before `landed` are on the table, and those after `knife` are on the apple.
  pub readonly landed: F64,
  pub readonly knife: F64,
  span: F64,
  plan: Placement,
  table: Placement,
}

// The apple turns and nods to keep the knife in view, a little left of the middle.
pub fn globe_for(peel: Peel, off: F64) -> Globe {
  nod = min(off, 1.0) - eased((off - 1.0) / (settled - 1.0))
  knife = peel.ribbon.place_of(Spot { rib: peel.ribbon.rib_down(off), across: 0.5 })
  Globe { spin: knife.round + 0.35, tilt: mix(0.34, -0.4, nod) }
}

// `turned` is how far the apple has been turned by hand.
pub fn Pose.new(peel: Peel, off: F64, turned: Globe = Globe {}) -> Pose {
  held = globe_for(peel, off)
  knife = peel.ribbon.rib_down(off)
  drift = eased(off / 0.45)
  span = longest_span * drift * (1.0 - 0.45 * eased((off - 0.7) / 0.3))
  fallen = max(off - 1.0, 0.0) / (settled - 1.0)
  landed = min(peel.flat.rib_after(peel.flat.distance_to(knife) - span * (1.0 - fallen)), knife)
  plan = plan_for(peel)

  shown = Globe { spin: held.spin + turned.spin, tilt: held.tilt + turned.tilt }
  pose = Pose { globe: shown, landed, knife, span, plan, table: plan }
  Pose { ..pose, table: pose.drifted(peel, drift) }
}

// The peel lies aslant. If it would reach the apple's corner, it shrinks toward the opposite one.
fn plan_for(peel: Peel) -> Placement {
  fitted = fit(peel.flat.outline, table_slope - peel.flat.axis(), table_frame)
  corner = Point(0.0, table_frame.high.y + 1.0)
  room = apple_corner.minus(corner)
  var scale = 1.0
  for point in peel.flat.outline {
    reach = fitted.of(point).minus(corner)
    scale = min(scale, max(room.x / reach.x, room.y / reach.y))
  }

  Placement { turn: fitted.turn.times(scale), shift: corner.toward(fitted.shift, scale) }
}

// Where the part that has landed is, when it has drifted this share of the way from the knife to
// the plan. Until nearly half has landed, it swivels to keep its loose end toward the apple.
fn Pose.drifted(self, peel: Peel, drift: F64) -> Placement {
  goal = Spot { rib: max(@landed, peel.ribbon.rib_down(0.44)), across: 0.5 }
  slope = heading(peel.flat.heading_at(goal.rib)).turned_by(@plan.turn).angle() * drift
  scale = mix(globe.radius, @plan.turn.length(), drift.sqrt())
  turn = heading(slope - peel.flat.heading_at(@landed)).times(scale)

  knife = @at(peel, :apple, Spot { rib: @knife, across: 0.5 })
  loose_end = knife.toward(@at(peel, :plan, goal), drift)
  unshifted = peel.flat.at(Spot { rib: @landed, across: 0.5 }).turned_by(turn)
  Placement { turn, shift: loose_end.minus(unshifted) }
}

pub fn Pose.at(self, peel: Peel, surface: Surface, spot: Spot) -> Point {
  match surface {
    :apple => @globe.at(peel.ribbon.place_of(spot))
    :air => @in_air(peel, spot)
    :table => @table.of(peel.flat.at(spot))
    :plan => @plan.of(peel.flat.at(spot))
  }
}

// The hanging length is a cubic curve, which leaves the table and meets the apple without a kink.
fn Pose.in_air(self, peel: Peel, spot: Spot) -> Point {
  start = @table.of(peel.flat.at(Spot { ..spot, rib: @landed }))
  end = @globe.at(peel.ribbon.place_of(Spot { ..spot, rib: @knife }))
  if @span == 0.0 { return end }

  slack = 0.42 * start.distance_to(end)
  leaving = start.plus(heading(peel.flat.heading_at(@landed) + @table.turn.angle()).times(slack))
  arriving = end.minus(Point(slack, 0.12 * slack))
  share = (peel.flat.distance_to(spot.rib) - peel.flat.distance_to(@landed)) / @span
  between = leaving.toward(arriving, share)
  early = start.toward(leaving, share).toward(between, share)
  early.toward(between.toward(arriving.toward(end, share), share), share)
}

// Where a rib can be seen, other than on the apple.
pub fn Pose.surface_beside(self, rib: F64) -> Surface {
  if rib > @knife { :plan } else if rib > @landed { :air } else { :table }
}

// Rises gently from 0 to 1 as `share` does.
fn eased(share: F64) -> F64 {
  part = share.clamp(0.0, 1.0)
  part * part * (3.0 - 2.0 * part)
}
