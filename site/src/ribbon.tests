import ./samples { guides_for }
import ./spiral { Width, broadest, widest_for }

test "a square of the stencil has one place on the apple, which leads back to it" (
  widths: [Width],
  along: u8,
  across: u8,
) {
  ribbon = Ribbon(Spiral(guides_for(widths), broadest))
  square = Point(F64(along) / 255.0 * F64(ribbon.length()), 6.0 + F64(across) / 255.0 * 88.0)
  place = ribbon.place_of(ribbon.spot_of(square))
  expect ribbon.square_at(ribbon.spot_at(place)).distance_to(square) < 0.001
}

test "the middle of an even peel is on the apple's waist" {
  ribbon = Ribbon(Spiral([], 125))
  place = ribbon.place_of(ribbon.spot_of(Point(F64(ribbon.length()) / 2.0, 50.0)))
  expect place.down.is_near(pi / 2.0, 0.001)
  expect place.round.is_near(5.5 * tau, 0.01)
}

test "the widest peel that some words allow is long enough for them" (widths: [Width], words: u16) {
  length = Int(words) / 2
  ribbon = Ribbon(Spiral(guides_for(widths), widest_for(length)))
  expect ribbon.length() >= length + 1500
}
