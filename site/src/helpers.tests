// Plain geometry for the tests, which shares nothing with the code that draws.
import ./point { Outline, Point }
import ./shape { Shape }
import ./spiral { Guide, Width, base }

// Whether a closed outline crosses itself.
pub fn crosses_itself(outline: [Point]) -> Bool {
  for i in 0..outline.size {
    for j in i + 2..outline.size {
      (a, b, c, d) = (outline[i], outline[i + 1], outline[j], outline[(j + 1) % outline.size])
      if side(a, b, c) * side(a, b, d) < 0.0 and side(c, d, a) * side(c, d, b) < 0.0 { return true }
    }
  }

  false
}

fn side(from: Point, to: Point, point: Point) -> F64 {
  (to.x - from.x) * (point.y - from.y) - (to.y - from.y) * (point.x - from.x)
}

pub fn encloses(outline: [Point], point: Point) -> Bool {
  var is_inside = false
  for i, a in outline {
    b = outline[(i + 1) % outline.size]
    if (a.y > point.y) == (b.y > point.y) { continue }
    if point.x < a.x + (point.y - a.y) / (b.y - a.y) * (b.x - a.x) { is_inside = not is_inside }
  }

  is_inside
}

fn distance_to_edge(outline: [Point], point: Point) -> F64 {
  var nearest = F64.infinity()
  for i, a in outline {
    edge = outline[(i + 1) % outline.size].minus(a)
    share = (point.minus(a).dot(edge) / max(edge.dot(edge), 1e-12)).clamp(0.0, 1.0)
    nearest = min(nearest, a.plus(edge.times(share)).distance_to(point))
  }

  nearest
}

// Paper can only drop out of a mark if a hole loops over itself, or if holes join up round it. So
// this checks that neither happens, with three squares to spare, and that they keep to the patch.
pub fn expect_nothing_drops_out(shape: Shape) {
  for i, hole in shape.holes {
    expect not crosses_itself(hole)
    expect hole.all(p => 0.0 <= p.x <= F64(shape.width) and 0.0 <= p.y <= F64(shape.height))
    for j, other in shape.holes {
      if i == j { continue }
      expect hole.all(p => not encloses(other, p) and distance_to_edge(other, p) >= 3.0)
    }
  }
}

// A hand that holds the knife at each width in turn, for an equal part of the way down.
pub fn guides_for(widths: [Width]) -> List<Guide> {
  List.filled_by(widths.size, i => Guide { depth: base * i / widths.size, width: widths[i] })
}

pub fn area_of(outline: [Point]) -> F64 {
  var twice = 0.0
  for i, point in outline {
    twice += side(outline[0], point, outline[(i + 1) % outline.size])
  }

  twice / 2.0
}

// Reads SVG path data back into its outlines.
pub fn outlines_in(path: Str) -> List<Outline> {
  shapes =
    path.replace("Z", "").split('M').list().map(shape => shape.words().list().filter_map(corner))
  shapes.filter(outline => not outline.is_empty())
}

fn corner(pair: Str) -> Point? {
  (x, y) = pair.cut(',')
  Point(try x.to_float(), try (try y).to_float())
}
