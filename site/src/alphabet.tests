import unicode
import ./geometry { distance_to_edge, encloses, expect_nothing_drops_out }
import ./point { bounds }
import ./stencil { breadth, hem }

// The whole alphabet is in the first 0x3000 code points.
fn characters_where(is_wanted: fn(Char) -> Bool) -> List<Char> {
  List.filled_by(0x3000, code => Char(code)).filter(is_wanted)
}

const capitals = characters_where(c => strokes_of(c) is not none)
const accents = characters_where(has_accent)

test "every letter keeps its middle, with any accent, and fits between the hems" {
  set_time_limit(120s)
  expect (capitals.size, accents.size) == (71, 14)
  for capital in capitals {
    for accent in accents.map(accent => some(accent)) + [none] {
      shape = letter(capital, accent) else panic("it's in the alphabet")
      expect_nothing_drops_out(shape)
      expect hem <= shape.top and shape.top + shape.height <= breadth - hem
    }
  }
}

test "an O is two slots, with paper from its head to its foot" {
  shape = letter('O') else panic("it's in the alphabet")
  expect shape.holes.size == 2
  for y in 0..shape.height {
    expect not shape.holes.any(hole => encloses(hole, Point(F64(shape.width) / 2.0, F64(y))))
  }
}

test "where two strokes cross, the later one is cut in two" {
  expect letter('X')?.holes.size == some(3)
}

// The holes that an accent adds to a letter.
fn accent_on(capital: Char, accent: Char) -> List<Outline> {
  plain = letter(capital) else panic("it's in the alphabet")
  accented = letter(capital, accent) else panic("it's in the alphabet")
  accented.holes[plain.holes.size..].list()
}

test "on any letter, a ring is cut round a middle of paper" {
  for capital in capitals.filter(unicode.is_letter) {
    halves = accent_on(capital, '\u{30a}')
    middle = bounds(halves.flat_map(half => half)).middle()
    expect halves.all(half => not encloses(half, middle) and distance_to_edge(half, middle) > 4.0)

    // It's cut all the way round, but for its two ties.
    circle = shares(100).map(share => middle.plus(heading(2.0 * pi * share).times(5.5)))
    expect halves.size == 2
    expect circle.count(point => halves.any(half => encloses(half, point))) >= 80
  }
}

// How far the outline of an accent turns at its lowest corner, in degrees.
fn turn_at_foot(capital: Char, accent: Char) -> F64 {
  [hole] = accent_on(capital, accent) else panic("it should be one hole")
  foot = hole.find_where(point => point.y == bounds(hole).high.y) else panic("one is lowest")
  arriving = hole[foot].minus(hole[(foot + hole.size - 1) % hole.size])
  leaving = hole[(foot + 1) % hole.size].minus(hole[foot])
  arriving.cross(leaving).atan2(arriving.dot(leaving)).abs() * 180.0 / pi
}

test "on any letter, a caron is pointed and a breve is round" {
  for capital in capitals.filter(unicode.is_letter) {
    expect turn_at_foot(capital, '\u{30c}') > 90.0
    expect turn_at_foot(capital, '\u{306}') < 30.0
  }
}
