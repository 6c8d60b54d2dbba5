// The peel as it lies when it's flat, measured in the apple's radii.
//
// Nothing here draws an S. Each step of the ribbon is laid down next to the last without being
// stretched, and bends because one of its edges is shorter than the other. That's the top edge
// above the apple's waist and the bottom edge below it, so the two ends coil in opposite ways.
import math { pi }
import ./point { Outline, Point, heading, mix }
import ./spiral { stalk_to_base }
import ./ribbon { Ribbon, Spot, kerf, position_of, radians_per_step, split, value_at }

data Rib { top: Point, bottom: Point }

pub type Flat {
  pub readonly outline: Outline = [],
  ribs: List<Rib> = [],
  headings: List<F64> = [],
  distances: List<F64> = [],
}

pub fn Flat.new(ribbon: Ribbon) -> Flat {
  var flat = Flat {}, middle = Point(0.0, 0.0), angle = 0.0, distance = 0.0
  var last_down = 0.0, last_half = 0.0
  for i in 0..=ribbon.spiral.last_rib() {
    down = ribbon.place_of(Spot { rib: F64(i), across: 0.5 }).down
    half = ribbon.place_of(Spot { rib: F64(i), across: 1.0 }).down - down

    // Paper can't curve both ways, so a rib is a straight chord whose middle is under the skin.
    sunk = mix(last_half, half, 0.5).cos()
    step = Point(mix(last_down, down, 0.5).sin() * radians_per_step, down - last_down).times(sunk)
    bend = -mix(last_down, down, 0.5).cos() * radians_per_step
    middle = middle.plus(step.turned_by(heading(angle + bend / 2.0)))
    angle += bend
    distance += step.length()

    reach = heading(angle + pi / 2.0).times(half.sin())
    flat.ribs.push(Rib { top: middle.minus(reach), bottom: middle.plus(reach) })
    flat.headings.push(angle)
    flat.distances.push(distance)
    last_down = down
    last_half = half
  }

  flat.outline = ribbon.border(0.0, ribbon.last_rib()).map(spot => flat.at(spot))
  flat
}

pub fn Flat.at(self, spot: Spot) -> Point {
  (i, part) = split(spot.rib, @ribs.size)
  before = @ribs[i].top.toward(@ribs[i].bottom, spot.across)
  before.toward(@ribs[i + 1].top.toward(@ribs[i + 1].bottom, spot.across), part)
}

// The direction from the heart of the first coil to the heart of the second.
pub fn Flat.axis(self) -> F64 { @ribs[@ribs.size - 1].top.minus(@ribs[0].top).angle() }

// How many millimetres a radius has to be for the ribbon to be as wide as it was pared. That's more
// than on the apple, since the kerf and the chord each take a little. It's exact where the ribbon
// is widest, and at most 1.6% over elsewhere.
pub fn Flat.life_radius(self) -> F64 {
  reaches = @ribs.map(rib => rib.top.distance_to(rib.bottom) / 2.0)
  reach = reaches.max() else panic("a peel has ribs")
  F64(stalk_to_base) / 10.0 / pi * reach.asin() / (reach * (1.0 - 2.0 * kerf))
}

// The direction in which the words run at a rib.
pub fn Flat.heading_at(self, rib: F64) -> F64 { value_at(@headings, rib) }

// These three measure along the middle of the ribbon.
pub fn Flat.length(self) -> F64 { @distances[@distances.size - 1] }
pub fn Flat.distance_to(self, rib: F64) -> F64 { value_at(@distances, rib) }
pub fn Flat.rib_after(self, distance: F64) -> F64 { position_of(@distances, distance) }
