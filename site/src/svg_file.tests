// These read a saved file back, and so see its corners as they were rounded.
import ./drawings { ornament }
import ./geometry { area_of, encloses, meeting_in }
import ./layout { Survey }
import ./motifs { Punch }
import ./painting { brightness, inside, layers_in, outlines_in, paint_at, paths_in }
import ./peel { Peel }
import ./point { bounds }
import ./printing { Printing }
import ./samples { cutouts_for, drawing_of, guides_for, pangram, peel_of }
import ./spelling { longest_message, spell }
import ./spiral { Width, broadest, thinnest }
import ./wreath { Wreath }

// Every drawing has the same layout on one sheet of A4, as far as its file goes.
const one_sheet = Layout(Survey(ornament(Peel([], [], []))), Printing {})

fn on_a4(pieces: [Piece], is_outline: Bool) -> Text { svg_file(pieces, one_sheet, "", is_outline) }

// No cut meets another, and every hole is inside the edge. Of a wreath, this takes the last copy.
fn expect_one_piece(peel: Peel, pieces: [Piece], is_outline: Bool = false) {
  file = on_a4(pieces[pieces.size - 1..], is_outline)
  [[edge], holes] = paths_in(file) else panic("a peel should be one outline and its holes")
  expect holes.size == peel.snips.sum(snip => snip.holes.size)
  expect meeting_in(holes + [edge]) == none
  expect holes.all(hole => area_of(hole) != 0.0 and encloses(edge, hole[0]))
  expect edge.all(point => 600.0 <= point.x <= 11_280.0 and 600.0 <= point.y <= 7800.0)
}

// At 19.8 mm, the edge once crossed itself at the tip.
test "a short message is saved in one piece at every width" {
  set_time_limit(120s)
  letters = spell("Hi").letters
  for held in thinnest..=broadest {
    peel = Peel(letters, guides_for([held]), [])
    expect_one_piece(peel, ornament(peel).pieces(:scarlet))
  }
}

test "the finest lettering is saved in one piece, even in the smallest copies of a wreath" {
  set_time_limit(120s)
  letters =
    spell(each("ﬄ".repeat(longest_message), "ØB8&ÅQ♥R".repeat(30), "ŮŘĂĐÞ".repeat(48))).letters
  guides = guides_for([thinnest])
  peel = Peel(letters, guides, Peel(letters, guides, []).fillers(Punch { motif: :leaf, scale: 70 }))
  expect_one_piece(peel, ornament(peel).pieces(:scarlet))
  expect_one_piece(peel, Wreath { copies: 12, swirl: 60 }.drawing(peel).pieces(:scarlet))
}

test "any ornament or wreath is saved in one piece" (
  widths: [Width],
  length: u8,
  tries: [(Punch, u8, u8)],
  ring: Wreath?,
  is_outline: Bool,
) {
  set_time_limit(120s)
  peel = peel_of(pangram(length), widths, cutouts_for(tries))
  expect_one_piece(peel, drawing_of(peel, ring).pieces(:green), is_outline)
}

// An ornament and a wreath. The last piece of each lies on top.
fn each_keepsake(paper: Variety) -> List<Piece> {
  peel = peel_of("Oh, hi")
  drawing = if each(false, true) { Wreath {}.drawing(peel) } else { ornament(peel) }
  drawing.pieces(paper)
}

test "the colored file shows cream words on the chosen paper, inside a dark line" {
  paper = each(Variety.all)
  pieces = each_keepsake(paper)
  (layers, top) = (layers_in(on_a4(pieces, false)), pieces[pieces.size - 1])
  skin: List<Text> = [paper.blush, paper.skin, paper.deep]
  edge = outlines_in(top.outline)[0]
  expect paint_at(layers, inside(edge, 2.0)) == [ink]
  expect paint_at(layers, inside(edge, 4.0)) == skin

  holes = outlines_in(top.holes)
  expect holes.size == 10
  for hole in holes {
    expect paint_at(layers, inside(hole, 1.0)) == [cream]
    expect paint_at(layers, inside(hole, -1.0)) == skin
  }

  expect skin.all(color => brightness(ink) < brightness(color) < brightness(cream) - 80)
}

test "the outline file shows a black line along every cut, with white on both sides" {
  pieces = each_keepsake(:scarlet)
  (layers, top) = (layers_in(on_a4(pieces, true)), pieces[pieces.size - 1])
  cuts = outlines_in(top.outline) + outlines_in(top.holes)
  expect cuts.size == 1 + 10

  // The line is from 0.075 to 0.16 mm wide.
  for cut in cuts {
    colors = [-3.2, -1.5, 1.5, 3.2].flat_map(distance => paint_at(layers, inside(cut, distance)))
    expect colors == ["#ffffff", "#000000", "#000000", "#ffffff"]
  }
}

test "a wreath's leaves show between its copies" {
  pieces = Wreath { copies: 4 }.drawing(Peel([], [], [])).pieces(:scarlet)
  layers = layers_in(on_a4(pieces, false))
  leaves = pieces.filter(piece => piece.paper is none).flat_map(piece => outlines_in(piece.outline))
  expect leaves.count(leaf => paint_at(layers, inside(leaf, 50.0)) == [sage]) >= 10
}

test "a saved letter isn't mirrored or upside down" {
  file = on_a4(ornament(peel_of("L")).pieces(:scarlet), each(false, true))
  [stem, foot] =
    layers_in(file)[1].outlines.map(hole => bounds(hole)) else panic("an L has two slots")
  expect stem.extent().y > stem.extent().x and foot.extent().x > foot.extent().y
  expect foot.middle().x > stem.middle().x and foot.middle().y > stem.middle().y
}
