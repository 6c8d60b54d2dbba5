// Points in a plane where y goes down, as it does in SVG.

pub data Point { x: F64, y: F64 }

pub fn Point.new(x: F64, y: F64) -> Point { Point { x, y } }

// The point one unit from the origin, `angle` radians clockwise from the right.
pub fn heading(angle: F64) -> Point { Point(angle.cos(), angle.sin()) }

pub fn Point.plus(self, other: Point) -> Point { Point(@x + other.x, @y + other.y) }
pub fn Point.minus(self, other: Point) -> Point { Point(@x - other.x, @y - other.y) }
pub fn Point.times(self, factor: F64) -> Point { Point(@x * factor, @y * factor) }
pub fn Point.dot(self, other: Point) -> F64 { @x * other.x + @y * other.y }
pub fn Point.cross(self, other: Point) -> F64 { @x * other.y - @y * other.x }
pub fn Point.length(self) -> F64 { @dot(self).sqrt() }
pub fn Point.distance_to(self, other: Point) -> F64 { @minus(other).length() }
pub fn Point.angle(self) -> F64 { @y.atan2(@x) }

// Turns by the angle of `turn`, and scales by its length.
pub fn Point.turned_by(self, turn: Point) -> Point {
  Point(@x * turn.x - @y * turn.y, @x * turn.y + @y * turn.x)
}

pub fn Point.toward(self, other: Point, share: F64) -> Point {
  Point(mix(@x, other.x, share), mix(@y, other.y, share))
}

pub fn mix(from: F64, to: F64, share: F64) -> F64 { from + (to - from) * share }

// The numbers from 0 to 1, in this many equal steps.
pub fn shares(steps: Int) -> List<F64> { List.filled_by(steps + 1, i => F64(i) / F64(steps)) }

pub data Bounds { low: Point, high: Point }

pub fn bounds(points: [Point]) -> Bounds {
  var low = points[0], high = points[0]
  for point in points {
    low = Point(min(low.x, point.x), min(low.y, point.y))
    high = Point(max(high.x, point.x), max(high.y, point.y))
  }

  Bounds { low, high }
}

pub fn Bounds.middle(self) -> Point { @low.toward(@high, 0.5) }
pub fn Bounds.extent(self) -> Point { @high.minus(@low) }

pub fn Bounds.grown_by(self, reach: F64) -> Bounds {
  Bounds { low: @low.minus(Point(reach, reach)), high: @high.plus(Point(reach, reach)) }
}

// Whether the two would meet if one were grown by `reach` on every side.
pub fn Bounds.comes_within(self, reach: F64, other: Bounds) -> Bool {
  @low.x - reach <= other.high.x
    and other.low.x <= @high.x + reach
    and @low.y - reach <= other.high.y
    and other.low.y <= @high.y + reach
}

// The corners of one closed shape, in order.
pub type Outline = List<Point>

// A turn and a change of scale about the origin, and then a shift.
pub data Placement { turn: Point, shift: Point }

pub fn Placement.of(self, point: Point) -> Point { point.turned_by(@turn).plus(@shift) }

pub fn Placement.followed_by(self, next: Placement) -> Placement {
  Placement { turn: @turn.turned_by(next.turn), shift: next.of(@shift) }
}

// Turns an outline by `angle`, and centers it in the frame, as large as will fit.
pub fn fit(outline: [Point], angle: F64, frame: Bounds) -> Placement {
  turn = heading(angle)
  box = bounds(outline.map(point => point.turned_by(turn)))
  scale = min(frame.extent().x / box.extent().x, frame.extent().y / box.extent().y)
  Placement { turn: turn.times(scale), shift: frame.middle().minus(box.middle().times(scale)) }
}

pub fn Bounds.view_box(self) -> Text {
  [@low.x, @low.y, @extent().x, @extent().y].map(number => brief(number)).join(" ")
}

// To four places, and with no point if it's whole.
pub fn brief(number: F64) -> Text {
  rounded = number.round_to(4)
  if rounded == rounded.round() { "{nearest_int(rounded)}" } else { "{rounded}" }
}

// An outline as SVG's path data, for a picture that moves.
pub fn path(outline: [Point]) -> Text {
  if outline.is_empty() { return "" }
  var text = "M"
  for point in outline { text.add("{nearest_int(point.x)},{nearest_int(point.y)} ") }
  text + "Z"
}

// The pictures are some ten thousand units wide, since whole numbers are much quicker to write.
fn nearest_int(coordinate: F64) -> Int { coordinate.round().to_int_clamped() }

// A picture that will be cut out needs finer corners, since its finest bridges of paper are less
// than one unit wide. Corners that crowd together are left out, since rounding could tangle them.
pub fn fine_corners(outline: [Point]) -> Outline {
  var last = outline.first() else return []
  var corners = List<Point>()
  for i, point in outline {
    if i > 0 and (point.crowds(last) or point.crowds(outline[0])) { continue }
    corners.push(Point(to_hundredths(point.x), to_hundredths(point.y)))
    last = point
  }

  corners
}

pub fn fine_path(corners: [Point]) -> Text {
  if corners.is_empty() { return "" }
  var text = "M"
  for corner in corners { text.add("{corner.x},{corner.y} ") }
  text + "Z"
}

fn Point.crowds(self, other: Point) -> Bool {
  (@x - other.x).abs() < 0.1 and (@y - other.y).abs() < 0.1
}

fn to_hundredths(coordinate: F64) -> F64 { (coordinate * 100.0).round() / 100.0 }
