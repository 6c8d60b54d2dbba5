// Measures a peel's thinnest tie: the least paper between two holes, or a hole and the edge.
//
// It reads the very corners that are saved and printed, so their rounding can't mislead it.
import ./drawings { Cuts }
import ./point { Bounds, Point, bounds }

// A cut, or a part of one. The box lets most pairs be passed over.
data Line { corners: List<Point>, box: Bounds }

fn Line.new(take corners: List<Point>) -> Line { Line { box: bounds(corners), corners } }

// The edge is taken this many sides at a time.
const stride = 16

// This is none if there are no holes.
pub fn thinnest_tie(peels: [Cuts]) -> F64? {
  var least = F64.infinity()
  for cuts in peels { least = thinner_tie(cuts, least) }
  if least.is_finite() { least } else { none }
}

fn thinner_tie(cuts: Cuts, known: F64) -> F64 {
  var least = known
  holes = hole_lines(cuts).sorted_by(hole => hole.box.low.x)
  for i, hole in holes {
    for later in i + 1..holes.size {
      if holes[later].box.low.x > hole.box.high.x + least { break }
      least = narrower_gap(hole, holes[later], least)
    }
  }

  for part in edge_lines(cuts) {
    for hole in holes { least = narrower_gap(hole, part, least) }
  }

  least
}

fn hole_lines(cuts: Cuts) -> List<Line> { cuts.holes.map(hole => Line(hole + [hole[0]])) }

fn edge_lines(cuts: Cuts) -> List<Line> {
  edge = cuts.edge + [cuts.edge[0]]
  var parts = List<Line>()
  for from in 0..cuts.edge.size by stride {
    parts.push(Line(edge[from..min(from + stride + 1, edge.size)].list()))
  }

  parts
}

// Tells how far a point is from the nearest of a peel's cuts.
pub type Clearance { lines: List<Line> }

pub fn Clearance.new(cuts: Cuts) -> Clearance {
  Clearance { lines: edge_lines(cuts) + hole_lines(cuts) }
}

pub fn Clearance.round(self, point: Point, at_most: F64) -> F64 {
  dot = Line([point])
  var least = at_most
  for line in @lines { least = nearer_corner(dot, line, least) }
  least
}

// Two lines that don't cross are nearest at a corner of one of them.
fn narrower_gap(a: Line, b: Line, known: F64) -> F64 {
  if not a.box.comes_within(known, b.box) { return known }
  nearer_corner(a, b, nearer_corner(b, a, known))
}

fn nearer_corner(line: Line, other: Line, known: F64) -> F64 {
  var least = known
  for corner in line.corners {
    if not other.box.comes_within(least, Bounds { low: corner, high: corner }) { continue }
    for i in 1..other.corners.size {
      squared = squared_distance(corner, other.corners[i - 1], other.corners[i])
      if squared < least * least { least = squared.sqrt() }
    }
  }

  least
}

// From a point to the nearest part of a side.
pub fn squared_distance(point: Point, from: Point, to: Point) -> F64 {
  (side, offset) = (to.minus(from), point.minus(from))
  along = offset.dot(side)
  if along <= 0.0 { return offset.dot(offset) }
  if along >= side.dot(side) { return point.minus(to).dot(point.minus(to)) }
  offset.cross(side) * offset.cross(side) / side.dot(side)
}
