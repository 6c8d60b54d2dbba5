test "an even peel of 25 mm goes five times round" {
  spiral = Spiral([], 250)
  expect spiral.last_rib() == 6 * 60
  expect (spiral.top(30), spiral.bottom(30)) == (0, 7500)
  expect (spiral.top(90), spiral.bottom(90)) == (7500, 22_500)
  expect (spiral.top(360), spiral.bottom(360)) == (base, base)
}

test "the knife follows its guides, as far as the words allow" {
  spiral = Spiral([Guide { depth: 0, width: 100 }, Guide { depth: 6000, width: 250 }], 200)
  expect spiral.bottom(60) == 6000
  expect spiral.bottom(120) == 6000 + 12_000
}

test "the two sides of the cut are a turn apart on the ribbon" {
  spiral = Spiral([], 250)
  expect spiral.rib_at(30, 7499) == 30
  expect spiral.rib_at(30, 7500) == 90
}

test "the more there is to say, the thinner the peel" {
  expect [0, 2500, 6000, 14_000, 99_000].map(words => Int(widest_for(words)))
    == [250, 199, 147, 102, 70]
}
