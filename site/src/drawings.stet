// The drawings of the pictures to keep. Each is made to fit a sheet of A4, in fortieths of a
// millimetre, and layout.stet then scales it to the size that's chosen.
import ./peel { Peel }
import ./point { Bounds, Outline, Placement, Point, fine_corners, fine_path, fit }
import ./printing { Stock, margin, mm }
import ./variety { Variety }

pub const a4_size = Point(F64(Stock.a4.width), F64(Stock.a4.height))

// A sheet of A4, less its margins.
pub const frame = Bounds { low: Point(0.0, 0.0), high: a4_size }.grown_by(-F64(margin))

pub const cream: Literal = "#fbf3df"
pub const sage: Literal = "#c3cb9b"

// The line for the scissors to follow, where the coils lie too close to tell apart.
pub const ink: Literal = "#43150f"

// How wide the lines are in a drawing that will be printed `scale` times larger, so that they're
// equally fine at every size.
pub data Pens { edge: F64, hole: F64, leaf: F64 }

pub fn Pens.new(scale: F64) -> Pens {
  Pens { edge: 6.0 / scale, hole: 4.0 / scale, leaf: 16.0 / scale }
}

// One piece of paper, and the holes in it, through which its cream backing shows. A wreath's leaves
// aren't of any apple's paper.
pub data Piece { outline: Text, holes: Text = "", paper: Variety? }

pub fn Piece.with_hole(self, hole: [Point]) -> Piece {
  Piece { ..self, holes: @holes + fine_path(hole) }
}

// The cuts of one peel, with just the corners that are saved and printed.
pub data Cuts { edge: Outline, holes: List<Outline> }

// An ornament's placement says how the flat peel is laid in its drawing.
pub type Kind = ornament(placement: Placement) | wreath

// An ornament or a wreath, in the middle of the frame. The peels lie on the leaves.
pub data Drawing {
  kind: Kind,
  leaves: List<Outline> = [],
  peels: List<Cuts>,
  // How many times larger it would be at life size.
  life_scale: F64,
}

// The peel by itself, turned so that it's as large as the frame allows.
pub fn ornament(peel: Peel) -> Drawing {
  choices = List.filled_by(10, i => fit(peel.flat.outline, F64(i) * 0.08 - peel.flat.axis(), frame))
  largest = choices.max_by(choice => choice.turn.length()) else panic("there are ten choices")
  Drawing {
    kind: :ornament(largest),
    peels: [cuts_of(peel, largest)],
    life_scale: life_scale(peel, largest),
  }
}

pub fn life_scale(peel: Peel, placement: Placement) -> F64 {
  peel.flat.life_radius() * F64(mm) / placement.turn.length()
}

pub fn cuts_of(peel: Peel, placement: Placement) -> Cuts {
  var holes = List<Outline>()
  for snip in peel.snips {
    for hole in snip.holes {
      holes.push(fine_corners(hole.map(spot => placement.of(peel.flat.at(spot)))))
    }
  }

  Cuts { edge: fine_corners(peel.flat.outline.map(point => placement.of(point))), holes }
}

// From the bottom up. With `is_mixed`, each peel after the first is of the next paper.
pub fn Drawing.pieces(self, chosen: Variety, is_mixed: Bool = false) -> List<Piece> {
  var pieces = @leaves.map(leaf => Piece { outline: fine_path(leaf), paper: none })
  for i, cuts in @peels {
    pieces.push(Piece {
      outline: fine_path(cuts.edge),
      holes: cuts.holes.map(hole => fine_path(hole)).join(""),
      paper: if is_mixed { Variety.all[(Int(chosen) + i) % Variety.all.size] } else { chosen },
    })
  }

  pieces
}
