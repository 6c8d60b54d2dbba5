// These read a saved file back, and so see its corners as they were rounded.
import html
import math { pi }
import ./helpers { area_of, encloses, guides_for, meeting_in, outlines_in }
import ./motifs { Punch }
import ./peel { Cutout, Peel }
import ./point { Outline }
import ./ribbon { Place }
import ./sheet { ornament }
import ./spelling { longest_message, spell }
import ./spiral { Width, broadest, thinnest }
import ./wreath { Wreath }

const pangram = "Pack my box with 5 dozen quince & fig jars, love! "

// The outlines of each <path> in a file.
fn paths_in(file: Str) -> List<List<Outline>> {
  html.tokens(file).filter_map(token => {
    :start(tag) = token else return none
    outlines_in(try tag.get("d"))
  })
}

// No cut meets another, and every hole is inside the edge. Of a wreath, this takes the last copy.
fn expect_one_piece(peel: Peel, pieces: [Piece], is_outline: Bool = false) {
  file = svg_file(pieces[pieces.size - 1..], "", is_outline)
  [[edge], holes] = paths_in(file) else panic("a peel should be one outline and its holes")
  expect holes.size == peel.snips.sum(snip => snip.holes.size)
  expect meeting_in(holes + [edge]) == none
  expect holes.all(hole => area_of(hole) != 0.0 and encloses(edge, hole[0]))
  expect edge.all(point => 600.0 <= point.x <= 11_280.0 and 600.0 <= point.y <= 7800.0)
}

// At 19.8 mm, the edge once crossed itself at the tip.
test "a short message is saved in one piece at every width" {
  set_time_limit(120s)
  letters = spell("Hi").letters
  for held in thinnest..=broadest {
    peel = Peel(letters, guides_for([held]), [])
    expect_one_piece(peel, ornament(peel, :scarlet))
  }
}

test "the finest lettering is saved in one piece, even in the smallest copies of a wreath" {
  set_time_limit(120s)
  letters = spell(each("ﬄ".repeat(longest_message), "ØB8&ÅQ♥R".repeat(30))).letters
  guides = guides_for([thinnest])
  peel = Peel(letters, guides, Peel(letters, guides, []).fillers(Punch { motif: :leaf, scale: 70 }))
  expect_one_piece(peel, ornament(peel, :scarlet))
  expect_one_piece(peel, Wreath { copies: 12, swirl: 60 }.pieces(peel, :scarlet))
}

test "any ornament or wreath is saved in one piece" (
  widths: [Width],
  length: u8,
  tries: [(Punch, u8, u8)],
  ring: Wreath?,
  is_outline: Bool,
) {
  set_time_limit(120s)
  cutouts = tries.map(((punch, round, down)) => Cutout {
    punch,
    place: Place { round: F64(round), down: F64(down) / 255.0 * pi },
  })

  letters = spell(pangram.repeat(5).first_bytes(min(length, longest_message))).letters
  peel = Peel(letters, guides_for(widths), cutouts)
  pieces = if ring is some(copies) { copies.pieces(peel, :green) } else { ornament(peel, :green) }
  expect_one_piece(peel, pieces, is_outline)
}
