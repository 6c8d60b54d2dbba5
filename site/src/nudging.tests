import ./stencil { Mark }

// Where a 20 by 20 cutout goes, on a strip that has one letter from 100 to 140.
fn corner_for(left: Int, top: Int, reach: Int) -> (Int, Int)? {
  var strip = Stencil(300)
  strip.snip(Mark {
    source: :letter(0),
    patch: Patch { left: 100, top: 20, right: 140, bottom: 80 },
  })

  patch = try room_near(strip, Patch { left, top, right: left + 20, bottom: top + 20 }, reach)
  (patch.left, patch.top)
}

test "a cutout that has room stays where it was put" {
  expect corner_for(200, 40, 0) == some((200, 40))
}

test "one that's on a letter goes to the nearer side of it, if that's in reach" {
  expect corner_for(105, 40, 99) == some((76, 40))
  expect corner_for(115, 40, 29) == some((144, 40))
  expect corner_for(115, 40, 28) is none
}

test "one that's over an edge comes in, if that's in reach" {
  expect corner_for(200, -4, 10) == some((200, 6))
  expect corner_for(200, -5, 10) is none
  expect corner_for(280, 80, 10) == some((274, 74))
}
