// The eyelet, which is the hole to hang an ornament by.
//
// It's the same size on paper however large the peel is printed, so it's no mark of the peel's. It
// takes what room the marks leave, and they never give way to it.
import math { tau }
import ./drawings { Cuts, Drawing }
import ./layout { Layout, caution }
import ./peel { Peel }
import ./point { Outline, Placement, Point, bounds, fine_corners, heading, mix, shares }
import ./printing { mm, snippable }
import ./ribbon { Spot, kerf }
import ./stencil { Patch, breadth }
import ./ties { Clearance, squared_distance }

const diameter = 4 * mm
const sides = 64

// A corner may be rounded outward, by less than this much of the drawing.
const rounding = 0.01

// `patch` is the part of the stencil that it takes up. `tie` is the least paper round it, in
// hundredths of a millimetre.
pub type Eyelet { centre: Point, radius: F64, patch: Patch, pub readonly tie: Int }
  // A thread would tear less than 0.8 mm.
  claim @tie >= 80

pub fn Eyelet.outline(self) -> Outline {
  fine_corners(List.filled_by(sides, i => {
    @centre.plus(heading(F64(i) * tau / F64(sides)).times(@radius))
  }))
}

// Of the places along the ribbon's middle that have room, this takes the nearest to the ornament's
// highest point. `drawing` is this peel's.
pub fn eyelet_for(peel: Peel, drawing: Drawing, layout: Layout) -> Eyelet? {
  claim if drawing.kind is :wreath { result is none }
  claim if result is some(eyelet) { peel.has_room_for(eyelet.patch) }

  // It nicks neither edge, and never turns an ornament that could be snipped into one that can't.
  claim if result is some(eyelet) {
    0 < eyelet.patch.top
      and eyelet.patch.bottom < breadth
      and layout.finish.with_tie(eyelet.tie).is_too_fine() == layout.finish.is_too_fine()
  }

  :ornament(placement) = drawing.kind else return none
  cuts = drawing.peels[0]
  top = cuts.edge.min_by(corner => corner.y) else panic("a peel has an edge")
  ribs = List.filled_by(peel.ribbon.spiral.last_rib() + 1, i => Rib(peel, placement, F64(i)))
  steps = List.filled_by(ribs.size - 1, i => {
    (i, squared_distance(top, ribs[i].middle, ribs[i + 1].middle).sqrt())
  })

  radius = F64(diameter) / 2.0 / layout.scale
  hundredth = F64(mm) / 100.0 / layout.scale
  clearance = Clearance(cuts)
  var nearest: Eyelet? = none, reach = F64.infinity()
  for (i, distance) in steps.sorted_by(step => step.1) {
    if distance >= reach { break }
    (from, to) = (ribs[i], ribs[i + 1])
    width = max(from.width, to.width)

    // Passing over what's plainly too thin saves measuring every square of a fine peel.
    if width * (1.0 - 2.0 * kerf) < 2.0 * (radius + F64(snippable) * hundredth) { continue }

    for along in rounded_up(from.along)..rounded_up(to.along) {
      centre = from.middle.toward(to.middle, (F64(along) - from.along) / (to.along - from.along))
      if centre.distance_to(top) >= reach { continue }
      patch = patch_holding(radius, along, width, peel, placement) else continue
      paper = clearance.round(centre, at_most: width) - radius - rounding
      tie = (caution * paper / hundredth).floor().to_int() else panic("a tie has a size")
      if tie < snippable { continue }
      nearest = Eyelet { centre, radius, patch, tie }
      reach = centre.distance_to(top)
    }
  }

  nearest
}

// A rib as it's drawn. `along` counts the stencil's squares.
data Rib { middle: Point, width: F64, along: F64 }

fn Rib.new(peel: Peel, placement: Placement, rib: F64) -> Rib {
  top = placement.of(peel.flat.at(Spot { rib, across: 0.0 }))
  bottom = placement.of(peel.flat.at(Spot { rib, across: 1.0 }))
  Rib {
    middle: top.toward(bottom, 0.5),
    width: top.distance_to(bottom),
    along: peel.ribbon.square_at(Spot { rib, across: 0.5 }).x,
  }
}

// A square patch that holds a circle in the ribbon's middle, if the knife has room for one. It
// starts as it would be on a straight ribbon of this width, and grows where a bend or a taper
// squeezes it.
fn patch_holding(radius: F64, along: Int, width: F64, peel: Peel, placement: Placement) -> Patch? {
  claim if result is some(patch) { peel.has_room_for(patch) }

  middle = breadth / 2
  for half in rounded_up(radius / width * F64(breadth))..middle {
    patch = Patch {
      left: along - half,
      top: middle - half,
      right: along + half,
      bottom: middle + half,
    }

    if not peel.has_room_for(patch) { break }
    if reach_within(patch, peel, placement) >= radius { return patch }
  }

  none
}

// From a patch's middle to the nearest part of its border, as they're drawn.
fn reach_within(patch: Patch, peel: Peel, placement: Placement) -> F64 {
  alongs = shares(8).map(share => mix(F64(patch.left), F64(patch.right), share))
  squares = alongs.map(along => Point(along, F64(patch.top)))
    + alongs.reversed().map(along => Point(along, F64(patch.bottom)))
  border = squares.map(square => drawn(square, peel, placement))
  centre = drawn(bounds(squares).middle(), peel, placement)
  Clearance(Cuts { edge: border, holes: [] }).round(centre, at_most: F64.infinity())
}

fn drawn(square: Point, peel: Peel, placement: Placement) -> Point {
  placement.of(peel.flat.at(peel.ribbon.spot_of(square)))
}

fn rounded_up(squares: F64) -> Int { squares.ceil().to_int() else panic("a ribbon has a size") }
