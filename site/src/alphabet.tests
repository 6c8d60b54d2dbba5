import ./helpers { encloses, expect_nothing_drops_out }
import ./stencil { breadth, hem }

// The whole alphabet is in the first 0x3000 code points.
fn characters_where(is_wanted: fn(Char) -> Bool) -> List<Char> {
  List.filled_by(0x3000, code => Char(code)).filter(is_wanted)
}

const capitals = characters_where(c => strokes_of(c) is not none)
const accents = characters_where(has_accent)

test "every letter keeps its middle, with any accent, and fits between the hems" {
  set_time_limit(120s)
  expect (capitals.size, accents.size) == (68, 14)
  for capital in capitals {
    for accent in accents.map(accent => some(accent)) + [none] {
      shape = letter(capital, accent) else panic("it's in the alphabet")
      expect_nothing_drops_out(shape)
      expect hem <= shape.top and shape.top + shape.height <= breadth - hem
    }
  }
}

test "an O is two slots, with paper from its head to its foot" {
  shape = letter('O') else panic("it's in the alphabet")
  expect shape.holes.size == 2
  for y in 0..shape.height {
    expect not shape.holes.any(hole => encloses(hole, Point(F64(shape.width) / 2.0, F64(y))))
  }
}

test "where two strokes cross, the later one is cut in two" {
  expect letter('X')?.holes.size == some(3)
}
