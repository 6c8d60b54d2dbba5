// Matches places on the apple with squares of the stencil, by way of the ribbon that has them both.
import json { Json }
import math { pi, tau }
import ./point { Point, mix }
import ./spiral { Spiral, base, steps_per_turn }
import ./stencil { breadth }
import ./tape { is_long_for, measure, million, tip }

// A point of the ribbon. `rib` may lie between two ribs, and `across` is 0 at the top edge and 1 at
// the bottom.
pub data Spot { rib: F64, across: F64 }

// A point of the apple, in radians round it and down from the stalk.
pub data Place { round: F64, down: F64 }
Place is Json

pub const radians_per_step = tau / F64(steps_per_turn)

// The knife takes this share of the width from each edge, so that neighboring coils never touch.
pub const kerf = 0.012

// The ends would taper to points that are finer than the kerf, so they stop this many ribs short.
const blunted = 3.0

pub type Ribbon {
  pub readonly spiral: Spiral,
  // How far down the apple the middle of each rib is, in radians.
  middles: List<F64>,
  // How far along the stencil each rib is.
  alongs: List<F64>,
  squares: Size,
}
  claim is_long_for(@squares, @spiral.widest)

pub fn Ribbon.new(take spiral: Spiral) -> Ribbon {
  claim identical(result.spiral, old spiral)

  tape = measure(spiral)
  alongs = tape.alongs.map(along => F64(along - tape.alongs[tip]) / F64(million))
  middles = List.filled_by(alongs.size, rib => {
    mix(radians(spiral.top(rib)), radians(spiral.bottom(rib)), 0.5)
  })

  Ribbon { spiral, middles, alongs, squares: tape.length }
}

fn radians(depth: Int) -> F64 { F64(depth) / F64(base) * pi }

pub fn Ribbon.last_rib(self) -> F64 { F64(@spiral.last_rib()) }

// In the stencil's squares.
pub fn Ribbon.length(self) -> Size { @squares }

// The spot that a point of the stencil falls on.
pub fn Ribbon.spot_of(self, square: Point) -> Spot {
  Spot { rib: position_of(@alongs, square.x), across: square.y / F64(breadth) }
}

pub fn Ribbon.square_at(self, spot: Spot) -> Point {
  Point(value_at(@alongs, spot.rib), spot.across * F64(breadth))
}

pub fn Ribbon.place_of(self, spot: Spot) -> Place {
  (top, bottom) = @edges(spot.rib)
  Place { round: spot.rib * radians_per_step, down: mix(top, bottom, spot.across) }
}

pub fn Ribbon.spot_at(self, place: Place) -> Spot {
  steps = place.round.floor_mod(tau) / radians_per_step
  step = steps.floor().to_int_clamped(0, steps_per_turn - 1)
  down = place.down.clamp(0.0, pi)
  depth = (down / pi * F64(base)).to_int_clamped(0, base - 1)
  rib = F64(@spiral.rib_at(step, depth) - step) + steps
  (top, bottom) = @edges(rib)
  Spot { rib, across: if bottom > top { (down - top) / (bottom - top) } else { 0.5 } }
}

fn Ribbon.edges(self, rib: F64) -> (F64, F64) {
  (i, part) = split(rib, @middles.size)
  top = mix(radians(@spiral.top(i)), radians(@spiral.top(i + 1)), part)
  (top, mix(radians(@spiral.bottom(i)), radians(@spiral.bottom(i + 1)), part))
}

// The rib whose middle is this share of the way from the stalk to the base.
pub fn Ribbon.rib_down(self, share: F64) -> F64 { position_of(@middles, share * pi) }

// The way round the stretch of ribbon between two ribs, in steps of at most `stride` ribs. It
// crosses each end in several steps too, so that it can bend round the apple.
pub fn Ribbon.border(self, start: F64, end: F64, stride: F64 = 1.0) -> List<Spot> {
  (from, to) = (max(start, blunted), min(end, @last_rib() - blunted))
  if from >= to { return [] }
  var ribs: List<F64> = [from], next = ((from / stride).floor() + 1.0) * stride
  while next < to {
    ribs.push(next)
    next += stride
  }

  ribs.push(to)
  crossing = List.filled_by(7, i => F64(i + 1) / 8.0)
  var spots = ribs.map(rib => Spot { rib, across: kerf })
  spots += crossing.map(across => Spot { rib: to, across })
  spots += ribs.reversed().map(rib => Spot { rib, across: 1.0 - kerf })
  spots + crossing.reversed().map(across => Spot { rib: from, across })
}

// The item of a list that a position follows, and how far it is from there to the next.
pub fn split(position: F64, size: Size) -> (Int, F64) {
  index = position.floor().to_int_clamped(0, size - 2)
  (index, position - F64(index))
}

pub fn value_at(values: [F64], position: F64) -> F64 {
  (i, part) = split(position, values.size)
  mix(values[i], values[i + 1], part)
}

// Where a rising list reaches a value. For one that it never does, this is the nearer end.
pub fn position_of(values: [F64], value: F64) -> F64 {
  i = (values.partition_point(other => other <= value) - 1).clamp(0, values.size - 2)
  F64(i) + ((value - values[i]) / (values[i + 1] - values[i])).clamp(0.0, 1.0)
}
