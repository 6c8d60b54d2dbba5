// It's two thirds as high as it's wide, with a tie of a thousandth of its width.
const plain = Proportions { height: 666_666_667, tie: 1_000_000, life_width: 45 * cm }

fn width_of(size: PrintSize, picture: Proportions, stock: Stock = :a4) -> Int {
  Printing { stock, size }.finish(picture).width
}

test "One sheet reaches the side margins, or else those at the top and the bottom" {
  expect width_of(:one_sheet, plain) == 267 * mm
  expect width_of(:one_sheet, plain, stock: :letter) == 2494 * mm / 10

  square = Proportions { ..plain, height: billion }
  expect width_of(:one_sheet, square) == 180 * mm
  expect width_of(:one_sheet, square, stock: :letter) == 1859 * mm / 10
}

test "Easy to snip takes the first whole centimetre at which the tie is 0.8 mm" {
  finish = Printing { size: :easy_to_snip }.finish(plain)
  expect finish.width == 80 * cm and finish.tie == some(80) and not finish.is_too_fine()
  expect width_of(:easy_to_snip, Proportions { ..plain, tie: 999_999 }) == 81 * cm
}

test "Easy to snip keeps to the chosen sheet if there are no holes, or if that's large enough" {
  easy = Printing { size: :easy_to_snip, stock: each(Stock.all) }
  bare = easy.finish(Proportions { ..plain, tie: none })
  expect bare.is_one_sheet and bare.tie == none and not bare.is_too_fine()

  // This tie is 0.80 mm on A4, and 0.74 mm on Letter.
  stout = easy.finish(Proportions { ..plain, tie: 3_000_000 })
  expect stout.is_one_sheet == (easy.stock == :a4)
  expect stout.width == if easy.stock == :a4 { 267 * mm } else { 27 * cm }
}

test "a size falls short only if it needs more than 150 cm" {
  (size, picture, falls_short) = each(
    (PrintSize.life_size, Proportions { ..plain, life_width: 150 * cm }, false),
    (PrintSize.life_size, Proportions { ..plain, life_width: 151 * cm }, true),
    (PrintSize.easy_to_snip, Proportions { ..plain, tie: 533_334 }, false),
    (PrintSize.easy_to_snip, Proportions { ..plain, tie: 533_333 }, true),
    (PrintSize.easy_to_snip, Proportions { ..plain, tie: 0 }, true),
    (PrintSize.my_own, Proportions { ..plain, tie: 0 }, false),
  )

  finish = Printing { size, own: 150 }.finish(picture)
  expect finish.width == 150 * cm and finish.fell_short == falls_short
}
