// The leaves, pips and other cutouts that can be added to a peel.
import json { Json }
import math { pi, tau }
import ./point { Outline, Point, heading, shares }
import ./shape { Shape }

pub table Motif | label: Str {
  leaf          | "Leaf"
  pip           | "Pip"
  sprig         | "Sprig"
  blossom       | "Blossom"
  heart         | "Heart"
}

Motif is Json

// In percent. The smallest still leaves a good tie of paper down the middle of a leaf.
pub const smallest_scale = 70
pub const largest_scale = 130
pub type Scale = Int where smallest_scale <= it <= largest_scale

// In degrees clockwise.
pub const most_lean = 180
pub type Lean = Int where -most_lean <= it <= most_lean

pub data Punch { motif: Motif, scale: Scale = 100, lean: Lean = 0 }
Punch is Json

pub fn Punch.shape(self) -> Shape {
  turn = heading(F64(@lean).to_radians()).times(F64(@scale) / 100.0)
  Shape(drawing(@motif).map(hole => hole.map(point => point.turned_by(turn))))
}

fn drawing(motif: Motif) -> List<Outline> {
  match motif {
    :leaf => [half_leaf(1.0), half_leaf(-1.0)]
    :pip => [pip(30.0, 11.0)]
    :sprig => [
      placed(leaflet(), Point(0.0, -6.0), 0.0),
      placed(leaflet(), Point(3.0, 3.0), 0.75),
      placed(leaflet(), Point(-3.0, 3.0), -0.75),
      placed(leaflet(), Point(3.0, 25.0), 0.75),
      placed(leaflet(), Point(-3.0, 25.0), -0.75),
    ]
    :blossom => List.filled_by(5, i => {
      angle = F64(i) * tau / 5.0 - pi / 2.0
      placed(pip(20.0, 9.0), heading(angle).times(4.5), angle - pi / 2.0)
    })
    :heart => [round_curve(heart_point)]
  }
}

// The two halves lie on each side of a curved midrib.
fn half_leaf(side: F64) -> Outline {
  midrib = shares(12).map(share => Point(2.6 * side + 2.5 * (tau * share).sin(), 62.0 * share))
  var outline = copy midrib
  for i in reverse 1..12 {
    bulge = 14.0 * (pi * (F64(i) / 12.0).pow(1.35)).sin()
    outline.push(midrib[i].plus(Point(bulge * side, 0.0)))
  }

  outline
}

// It hangs from its point, which is at the origin.
fn pip(length: F64, plumpness: F64) -> Outline {
  round_curve(t => Point(plumpness * t.sin() * (t / 2.0).sin(), length * (1.0 - t.cos()) / 2.0))
}

// It grows up from the origin.
fn leaflet() -> Outline {
  round_curve(t => Point(5.2 * t.sin(), -25.0 * (1.0 - (t / pi - 1.0).abs())))
}

fn heart_point(t: F64) -> Point {
  rise = 13.0 * t.cos() - 5.0 * (2.0 * t).cos() - 2.0 * (3.0 * t).cos() - (4.0 * t).cos()
  Point(16.0 * t.sin().powi(3), -rise).times(1.25)
}

fn round_curve(point_at: fn(F64) -> Point) -> Outline {
  List.filled_by(28, i => point_at(F64(i) * tau / 28.0))
}

fn placed(outline: [Point], at: Point, angle: F64) -> Outline {
  outline.map(point => point.turned_by(heading(angle)).plus(at))
}
