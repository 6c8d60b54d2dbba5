fn lefts(wishes: [Int]) -> List<Int> {
  blocks = wishes.map(wish => Block { width: 40, top: 20, bottom: 80, gap: 10, wish })
  set_letters(blocks, 500).marks.map(mark => mark.patch.left)
}

test "letters with no wish follow the one before" {
  expect lefts([100, 0, 0, 300]) == [100, 150, 200, 300]
}

test "a letter starts early if the rest would run off the end" {
  expect lefts([480, 0, 0]) == [354, 404, 454]
}

test "no letters make a blank strip" { expect lefts([]).is_empty() }
