import ./drawings { Drawing, ornament }
import ./geometry { bar, least_paper, outline_of }
import ./motifs { Punch }
import ./painting { outlines_in }
import ./peel { Cutout }
import ./point { Outline }
import ./ribbon { Place }
import ./samples { cutouts_for, peel_of }
import ./spiral { Width, broadest, thinnest }
import ./wreath { Wreath }

fn square_with(holes: [Outline]) -> Cuts {
  Cuts { edge: bar(0.0, 0.0, 100.0, 100.0), holes: holes.list() }
}

test "with no holes there's no tie" { expect thinnest_tie([square_with([])]) == none }

test "a tie may hold a hole to any side of the edge" {
  (left, top) = each((3.0, 40.0), (40.0, 3.0), (87.0, 40.0), (40.0, 87.0))
  expect thinnest_tie([square_with([bar(left, top, left + 10.0, top + 10.0)])]) == some(3.0)
}

test "a tie may run from a corner to the middle of any side, whichever hole comes first" {
  wall = bar(40.0, 20.0, 50.0, 80.0)
  wedge = each(
    outline_of([(20.0, 40.0), (38.0, 50.0), (20.0, 60.0)]),
    outline_of([(70.0, 40.0), (52.0, 50.0), (70.0, 60.0)]),
  )

  expect thinnest_tie([square_with(each([wall, wedge], [wedge, wall]))]) == some(2.0)
}

test "each peel is measured by itself, though they overlap" {
  peels = [20.0, 31.0, 9.0, 42.0].map(left => square_with([bar(left, 40.0, left + 10.0, 50.0)]))
  expect thinnest_tie(peels) == some(9.0)
}

fn expect_the_least_paper(drawing: Drawing) {
  ties = drawing.pieces(:green)
    .map(piece => least_paper(outlines_in(piece.outline)[0], outlines_in(piece.holes)))

  least = ties.min() else panic("a drawing has pieces")
  match thinnest_tie(drawing.peels) {
    some(tie) => expect tie.is_near(least, 1e-6)
    none => expect not least.is_finite()
  }
}

test "the tie is the least paper in any ornament's path data" (
  widths: [Width],
  letters: u8,
  tries: [(Punch, u8, u8); 3],
) {
  set_time_limit(120s)
  cutouts = cutouts_for(tries[..letters % 4])
  message = "I.B&8Q".first_bytes(letters % 7)
  expect_the_least_paper(ornament(peel_of(message, widths, cutouts)))
}

// Each copy's corners are rounded differently, and near the tip a cutout is squeezed very small.
test "the tie is the least paper in any copy of a wreath, however fine" {
  set_time_limit(120s)
  near_tip = Cutout { punch: Punch { motif: :blossom }, place: Place { round: 0.0, down: 0.05 } }
  peel = peel_of("B&8", [each(thinnest, broadest)], each([], [near_tip]))
  expect_the_least_paper(Wreath { copies: 12 }.drawing(peel))
}
