fn mark(left: Int, top: Int, right: Int, bottom: Int) -> Mark {
  Mark { source: :cutout(0), patch: Patch { left, top, right, bottom } }
}

test "a mark may reach the hems, but not go into them" {
  var strip = Stencil(200)
  expect strip.snip(mark(5, 6, 194, 94)) fails Refusal.too_near_edge
  expect strip.snip(mark(6, 5, 194, 94)) fails Refusal.too_near_edge
  expect strip.snip(mark(6, 6, 195, 94)) fails Refusal.too_near_edge
  expect strip.snip(mark(6, 6, 194, 95)) fails Refusal.too_near_edge
  strip.snip(mark(6, 6, 194, 94))
  expect strip.marks.size == 1
}

test "a row of marks across the strip has to leave bridges" {
  var strip = Stencil(200)
  upper = mark(50, 6, 70, 50)
  strip.snip(upper)
  expect strip.refusal(mark(50, 53, 70, 94).patch) == some(:too_near(upper))
  expect strip.refusal(mark(50, 54, 70, 94).patch) is none
}

test "marks can't meet at their corners" {
  var strip = Stencil(200)
  first = mark(20, 20, 40, 40)
  strip.snip(first)
  expect strip.refusal(mark(40, 40, 60, 60).patch) == some(:too_near(first))
}
