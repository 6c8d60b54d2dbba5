// What's snipped out for one mark.
import ./point { Outline, Point, bounds }

// The holes are measured from the top left corner of the mark's patch, and lie inside it. `top` is
// where that corner was in the drawing, which keeps a comma low and an accent high.
pub type Shape {
  pub readonly holes: List<Outline>,
  pub readonly top: Int,
  pub readonly width: Int,
  pub readonly height: Int,
}

pub fn Shape.new(drawing: [Outline]) -> Shape {
  box = bounds(drawing.flat_map(outline => outline))
  corner = Point(box.low.x.floor(), box.low.y.floor())
  Shape {
    holes: drawing.map(outline => outline.map(point => point.minus(corner))),
    top: corner.y.to_int_clamped(),
    width: (box.high.x - corner.x).ceil().to_int_clamped(),
    height: (box.high.y - corner.y).ceil().to_int_clamped(),
  }
}
