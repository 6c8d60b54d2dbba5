test "a picture that just fits takes no extra sheet" {
  (length, count) = each((1, 1), (180 * mm, 1), (180 * mm + 1, 2), (520 * mm, 3), (520 * mm + 1, 4))
  expect Tiling(length, 180 * mm).count == count
}

test "three columns of A4 lie about the picture's middle" {
  columns = Tiling(600 * mm, 267 * mm)
  in_tenths = List.filled_by(3, i => (columns.start(i) * 10 / mm, columns.end(i) * 10 / mm))
  expect in_tenths == [(-3905, -1235), (-1335, 1335), (1235, 3905)]
}
