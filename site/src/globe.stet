// How the apple looks from the front. It's a ball, whose picture is pressed into an apple's shape.
import math { tau }
import ./point { Outline, Point, heading }
import ./ribbon { Place }

pub const middle = Point(9250.0, 2300.0)
pub const radius = 1680.0

// `spin` is the meridian that faces us, and `tilt` is how far the stalk leans toward us.
pub data Globe { spin: F64 = 0.0, tilt: F64 = 0.0 }

// How squarely a place faces us. It's negative for one that's round the back.
pub fn Globe.facing(self, place: Place) -> F64 {
  place.down.sin() * (place.round - @spin).cos() * @tilt.cos() + place.down.cos() * @tilt.sin()
}

// A place that's round the back is drawn on the rim, which trims any shape that goes out of sight.
pub fn Globe.at(self, place: Place) -> Point {
  (girth, height) = (place.down.sin(), place.down.cos())
  round = heading(place.round - @spin).times(girth)
  tilted = Point(round.x, -height).turned_by(heading(@tilt))
  seen = Point(round.y, tilted.y)
  pressed(if tilted.x >= 0.0 { seen } else { heading(seen.angle()) })
}

// Broadens the shoulders, and dents the top and the bottom.
fn pressed(point: Point) -> Point {
  dent = (0.17 - 0.03 * point.y) / (1.0 + (point.x / 0.3).powi(2))
  shaped = Point(point.x * (1.04 - 0.14 * point.y), point.y * (1.04 - dent * point.y * point.y))
  middle.plus(shaped.times(radius))
}

pub fn rim() -> Outline {
  List.filled_by(120, i => pressed(heading(F64(i) * tau / 120.0)))
}
