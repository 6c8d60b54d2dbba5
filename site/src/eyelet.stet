// The eyelet, which is the hole to hang an ornament by.
//
// It's the same size on paper however large the peel is printed, so it's no mark of the peel's. It
// takes what room the marks leave, and they never give way to it.
import math { tau }
import ./layout { Layout, caution }
import ./peel { Peel }
import ./point { Outline, Placement, Point, fine_corners, fine_path, heading }
import ./printing { mm }
import ./ribbon { Spot, kerf }
import ./sheet { Drawing, Piece }
import ./stencil { Patch, breadth }
import ./ties { Clearance, squared_distance }

const diameter = 4 * mm
const sides = 64

// A corner may be rounded outward, by less than this much of the drawing.
const rounding = 0.01

// `patch` is the part of the stencil that it takes up. `tie` is the least paper round it, in
// hundredths of a millimetre.
pub data Eyelet { centre: Point, radius: F64, patch: Patch, tie: Int }

fn Eyelet.outline(self) -> Outline {
  fine_corners(List.filled_by(sides, i => {
    @centre.plus(heading(F64(i) * tau / F64(sides)).times(@radius))
  }))
}

// An ornament is one piece, and the eyelet is drawn as the last of its holes.
pub fn punched(take pieces: List<Piece>, eyelet: Eyelet?) -> List<Piece> {
  if eyelet is some(hole) { pieces[0].holes.add(fine_path(hole.outline())) }
  pieces
}

// Of the places along the ribbon's middle that have room, this takes the nearest to the ornament's
// highest point. `drawing` is this peel's.
pub fn eyelet_for(peel: Peel, drawing: Drawing, layout: Layout) -> Eyelet? {
  claim if drawing.placement is none { result is none }
  claim if result is some(eyelet) {
    peel.has_room_for(eyelet.patch) and eyelet.tie >= layout.finish.least_new_tie()
  }

  placement = try drawing.placement
  ribs = List.filled_by(peel.ribbon.spiral.last_rib() + 1, i => Rib(peel, placement, F64(i)))
  top = drawing.peels[0].edge.min_by(corner => corner.y) else panic("a peel has an edge")
  steps = List.filled_by(ribs.size - 1, i => {
    (i, squared_distance(top, ribs[i].middle, ribs[i + 1].middle).sqrt())
  })

  radius = F64(diameter) / 2.0 / layout.scale
  hundredth = F64(mm) / 100.0 / layout.scale
  least_tie = layout.finish.least_new_tie()
  clearance = Clearance(drawing.peels[0])
  var nearest: Eyelet? = none, reach = F64.infinity()
  for (i, distance) in steps.sorted_by(step => step.1) {
    if distance >= reach { break }
    (from, to) = (ribs[i], ribs[i + 1])

    // Passing over what's plainly too thin saves measuring every square of a fine peel.
    if max(from.width(), to.width()) < 2.0 * (radius + F64(least_tie) * hundredth) { continue }

    first = patch_for(radius, from, to)
    for ahead in 0..whole_up(to.along) - whole_up(from.along) {
      patch = Patch { ..first, left: first.left + ahead, right: first.right + ahead }
      if not peel.has_room_for(patch) { continue }
      share = (F64(whole_up(from.along) + ahead) - from.along) / (to.along - from.along)
      centre = from.middle.toward(to.middle, share)
      if centre.distance_to(top) >= reach { continue }

      paper = clearance.round(centre, at_most: from.width() + to.width()) - radius - rounding
      tie = (caution * paper / hundredth).floor().to_int() else panic("a tie has a size")
      if tie < least_tie { continue }
      nearest = Eyelet { centre, radius, patch, tie }
      reach = centre.distance_to(top)
    }
  }

  nearest
}

// A rib as it's drawn. `span` runs from one edge to the other, and `along` counts squares.
data Rib { middle: Point, span: Point, along: F64 }

fn Rib.new(peel: Peel, placement: Placement, rib: F64) -> Rib {
  top = placement.of(peel.flat.at(Spot { rib, across: 0.0 }))
  bottom = placement.of(peel.flat.at(Spot { rib, across: 1.0 }))
  Rib {
    middle: top.toward(bottom, 0.5),
    span: bottom.minus(top),
    along: peel.ribbon.square_at(Spot { rib, across: 0.5 }).x,
  }
}

// As it's cut out, which is less the kerf.
fn Rib.width(self) -> F64 { @span.length() * (1.0 - 2.0 * kerf) }

// The patch of an eyelet on the first square after `from`.
fn patch_for(radius: F64, from: Rib, to: Rib) -> Patch {
  span = from.span.toward(to.span, 0.5)
  step = to.middle.minus(from.middle).cross(span).abs() / span.length()
  half_length = whole_up(radius / step * (to.along - from.along))
  half_height = whole_up(radius / span.length() * F64(breadth))
  Patch {
    left: whole_up(from.along) - half_length,
    top: breadth / 2 - half_height,
    right: whole_up(from.along) + half_length,
    bottom: breadth / 2 + half_height,
  }
}

fn whole_up(squares: F64) -> Int { squares.ceil().to_int() else panic("a ribbon has a size") }
