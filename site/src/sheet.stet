// Pictures to keep. Each is a sheet of A4, in fortieths of a millimetre.
import ./peel { Peel }
import ./point { Bounds, Placement, Point, fine_path, fit }
import ./variety { Variety }

pub const width = 11_880.0
pub const height = 8400.0
const margin = 600.0

pub const frame = Bounds {
  low: Point(margin, margin),
  high: Point(width - margin, height - margin),
}

pub const cream: Literal = "#fbf3df"
pub const sage: Literal = "#c3cb9b"

// The line for the scissors to follow, where the coils lie too close to tell apart.
pub const ink: Literal = "#43150f"

// One piece of paper, and the holes in it, through which its cream backing shows. A wreath's leaves
// aren't of any apple's paper.
pub data Piece { outline: Text, holes: Text = "", paper: Variety? }

// The peel by itself, turned so that it's as large as the sheet allows.
pub fn ornament(peel: Peel, paper: Variety) -> List<Piece> {
  choices = List.filled_by(10, i => fit(peel.flat.outline, F64(i) * 0.08 - peel.flat.axis(), frame))
  largest = choices.max_by(choice => choice.turn.length()) else panic("there are ten choices")
  [piece_of(peel, largest, paper)]
}

pub fn piece_of(peel: Peel, placement: Placement, paper: Variety) -> Piece {
  var holes = ""
  for snip in peel.snips {
    for hole in snip.holes {
      holes.add(fine_path(hole.map(spot => placement.of(peel.flat.at(spot)))))
    }
  }

  outline = fine_path(peel.flat.outline.map(point => placement.of(point)))
  Piece { outline, holes, paper }
}
