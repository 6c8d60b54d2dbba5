// Finds the spot of the ribbon that's drawn at a point of the picture.
import ./peel { Peel }
import ./point { Point, mix }
import ./pose { Pose, Surface }
import ./ribbon { Spot }

pub data Hit { surface: Surface, spot: Spot }

// The surfaces are tried from the nearest to the farthest.
pub fn pick(peel: Peel, pose: Pose, point: Point) -> Hit? {
  end = peel.ribbon.last_rib()
  layers = [
    (Surface.air, pose.landed, pose.knife),
    (Surface.table, 0.0, pose.landed),
    (Surface.apple, 0.0, end),
    (Surface.plan, 0.0, end),
  ]

  for (surface, from, to) in layers {
    if search(peel, pose, surface, from, to, point) is some(spot) { return Hit { surface, spot } }
  }

  none
}

// Splits the ribbon into cells that are small enough to be drawn with straight sides.
fn search(peel: Peel, pose: Pose, surface: Surface, from: F64, to: F64, point: Point) -> Spot? {
  lanes = 5
  for step in 0..(to - from).ceil().to_int_clamped() {
    for lane in 0..lanes {
      low = Spot { rib: from + F64(step), across: F64(lane) / F64(lanes) }
      high = Spot { rib: min(low.rib + 1.0, to), across: F64(lane + 1) / F64(lanes) }
      if surface == :apple and pose.globe.facing(peel.ribbon.place_of(low)) <= 0.0 { continue }
      for (near, far) in [(low, high), (high, low)] {
        found = in_half_cell(near, far, point, spot => pose.at(peel, surface, spot))
        if found is not none { return found }
      }
    }
  }

  none
}

// Looks in the triangle at a cell's `near` corner.
fn in_half_cell(near: Spot, far: Spot, point: Point, drawn_at: fn(Spot) -> Point) -> Spot? {
  corner = drawn_at(near)
  along = drawn_at(Spot { ..near, rib: far.rib }).minus(corner)
  across = drawn_at(Spot { ..near, across: far.across }).minus(corner)
  area = along.cross(across)
  if area == 0.0 { return none }

  offset = point.minus(corner)
  (ahead, aside) = (offset.cross(across) / area, along.cross(offset) / area)
  if ahead < 0.0 or aside < 0.0 or ahead + aside > 1.0 { return none }
  Spot { rib: mix(near.rib, far.rib, ahead), across: mix(near.across, far.across, aside) }
}
