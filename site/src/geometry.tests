// Plain geometry for the tests, which shares nothing with the code that draws.
import ./point { Outline, Point }
import ./shape { Shape }

// Whether a closed outline crosses itself, or so much as touches itself.
pub fn crosses_itself(outline: [Point]) -> Bool { meeting_in([outline.list()]) is not none }

// One side of an outline, which starts at the corner `index`.
data Edge { outline: Int, index: Int, from: Point, to: Point }

// A corner near which two of these outlines, or two parts of one, cross or touch.
pub fn meeting_in(outlines: [Outline]) -> Point? {
  var edges = List<Edge>()
  for outline, corners in outlines {
    for index, from in corners {
      edges.push(Edge { outline, index, from, to: corners[(index + 1) % corners.size] })
    }
  }

  edges.sort_by(edge => min(edge.from.x, edge.to.x))
  for i, a in edges {
    right = max(a.from.x, a.to.x)
    for b in edges[i + 1..] {
      if b.from.x > right and b.to.x > right { break }
      if not do_meet(a, b) { continue }
      apart = (a.index - b.index).abs()
      are_neighbors = apart == 1 or apart == outlines[a.outline].size - 1
      if a.outline != b.outline or not are_neighbors { return b.from }
    }
  }

  none
}

// For two edges that overlap from left to right.
fn do_meet(a: Edge, b: Edge) -> Bool {
  max(a.from.y, a.to.y) >= min(b.from.y, b.to.y)
    and max(b.from.y, b.to.y) >= min(a.from.y, a.to.y)
    and side(a.from, a.to, b.from) * side(a.from, a.to, b.to) <= 0.0
    and side(b.from, b.to, a.from) * side(b.from, b.to, a.to) <= 0.0
}

fn side(from: Point, to: Point, point: Point) -> F64 {
  (to.x - from.x) * (point.y - from.y) - (to.y - from.y) * (point.x - from.x)
}

pub fn encloses(outline: [Point], point: Point) -> Bool {
  var is_inside = false
  for i, a in outline {
    b = outline[(i + 1) % outline.size]
    if (a.y > point.y) == (b.y > point.y) { continue }
    if point.x < a.x + (point.y - a.y) / (b.y - a.y) * (b.x - a.x) { is_inside = not is_inside }
  }

  is_inside
}

// The nearest point of the side that starts at the corner `index`.
fn nearest_on(outline: [Point], index: Int, point: Point) -> Point {
  from = outline[index]
  edge = outline[(index + 1) % outline.size].minus(from)
  share = (point.minus(from).dot(edge) / max(edge.dot(edge), 1e-12)).clamp(0.0, 1.0)
  from.plus(edge.times(share))
}

pub fn distance_to_edge(outline: [Point], point: Point) -> F64 {
  var nearest = F64.infinity()
  for i in 0..outline.size {
    nearest = min(nearest, nearest_on(outline, i, point).distance_to(point))
  }

  nearest
}

// The least paper between two holes, or a hole and the edge. It's infinite if there are no holes.
pub fn least_paper(edge: [Point], holes: [Outline]) -> F64 {
  var least = F64.infinity()
  for i, hole in holes {
    for other in holes[i + 1..] { least = gap_between(hole, other, least) }
    least = gap_between(hole, edge, least)
  }

  least
}

fn gap_between(hole: [Point], other: [Point], at_most: F64) -> F64 {
  // The whole hole is within this distance of its first corner.
  reach = hole.map(corner => corner.distance_to(hole[0])).max() else panic("a hole has corners")
  var least = at_most
  for i, start in other {
    if nearest_on(other, i, hole[0]).distance_to(hole[0]) > reach + least { continue }
    least = min(least, distance_to_edge(hole, start))
    for corner in hole {
      least = min(least, nearest_on(other, i, corner).distance_to(corner))
    }
  }

  least
}

// The least paper that may hold a middle, in the stencil's squares.
const least_tie = 3.0

type Flaw = leaves_patch | cuts_meet | holes_too_near | hole_closes_up

// Paper can only drop out of a mark if a hole closes round it, or if holes join up round it. So
// this checks that neither happens, with three squares to spare, and that they keep to the patch.
fn flaw_in(shape: Shape) -> Flaw? {
  if meeting_in(shape.holes) is not none { return :cuts_meet }
  for i, hole in shape.holes {
    is_in_patch = hole.all(p => 0.0 <= p.x <= F64(shape.width) and 0.0 <= p.y <= F64(shape.height))
    if not is_in_patch { return :leaves_patch }
    if closes_up(hole) { return :hole_closes_up }
    for j, other in shape.holes {
      if i != j and hole.any(p => encloses(other, p) or distance_to_edge(other, p) < least_tie) {
        return :holes_too_near
      }
    }
  }

  none
}

// Whether a tear that's shorter than a tie, from one part of a hole to another, would free a piece
// of paper. The tear splits the outline into two loops, and one that goes round paper runs the
// opposite way to the hole. Less than a tie's square is just a point, as in the cleft of a heart.
fn closes_up(hole: [Point]) -> Bool {
  whole = area_of(hole)
  for i, corner in hole {
    for ahead in 1..hole.size - 1 {
      far_side = nearest_on(hole, (i + ahead) % hole.size, corner)
      if far_side.distance_to(corner) >= least_tie { continue }
      part = area_of(List.filled_by(ahead + 1, step => hole[(i + step) % hole.size]) + [far_side])
      for area in [part, whole - part] {
        if area * whole < 0.0 and area.abs() >= least_tie * least_tie { return true }
      }
    }
  }

  false
}

pub fn expect_nothing_drops_out(shape: Shape) { expect flaw_in(shape) == none }

pub fn outline_of(corners: [(F64, F64)]) -> Outline { corners.map(((x, y)) => Point(x, y)) }

// One slot round a square middle. Its two ends are `gap` apart.
fn ring(gap: F64) -> Outline {
  end = 20.0 + gap
  outside = [(end, 0.0), (40.0, 0.0), (40.0, 40.0), (0.0, 40.0), (0.0, 0.0), (20.0, 0.0)]
  inside = [(20.0, 5.0), (5.0, 5.0), (5.0, 35.0), (35.0, 35.0), (35.0, 5.0), (end, 5.0)]
  outline_of(outside) + outline_of(inside)
}

pub fn bar(left: F64, top: F64, right: F64, bottom: F64) -> Outline {
  outline_of([(left, top), (right, top), (right, bottom), (left, bottom)])
}

test "the check refuses a ring whose ends meet or nearly do, however its corners are listed" {
  (gap, flaw) = each(
    (0.0, some(Flaw.cuts_meet)),
    (0.01, some(Flaw.hole_closes_up)),
    (2.9, some(Flaw.hole_closes_up)),
    (3.0, none),
  )

  for start in 0..12 {
    hole = List.filled_by(12, i => ring(gap)[(start + i) % 12])
    expect flaw_in(Shape([hole])) == flaw and flaw_in(Shape([hole.reversed()])) == flaw
  }
}

test "the check refuses two holes that cross, nest or nearly meet" {
  stem = bar(20.0, 0.0, 40.0, 60.0)
  expect flaw_in(Shape([stem, bar(0.0, 25.0, 60.0, 30.0)])) == some(:cuts_meet)
  expect flaw_in(Shape([stem, bar(25.0, 25.0, 35.0, 30.0)])) == some(:holes_too_near)
  expect flaw_in(Shape([stem, bar(42.9, 25.0, 60.0, 30.0)])) == some(:holes_too_near)
  expect flaw_in(Shape([stem, bar(43.0, 25.0, 60.0, 30.0)])) == none
}

pub fn area_of(outline: [Point]) -> F64 {
  var twice = 0.0
  for i, point in outline {
    twice += side(outline[0], point, outline[(i + 1) % outline.size])
  }

  twice / 2.0
}
