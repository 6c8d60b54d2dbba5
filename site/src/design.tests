import ./peel { Peel }
import ./spelling { spell }

fn expect_a_whole_peel(design: Design) {
  letters = spell(design.message).letters
  peel = Peel(letters, design.guides, design.cutouts)
  expect peel.snips.size + peel.set_aside == letters.size + design.cutouts.size
}

test "any design makes a peel, and none of its marks goes missing" (design: Design) {
  set_time_limit(120s)
  expect_a_whole_peel(design)
}

test "a saved cutout that's far off the apple is brought onto it" {
  saved = `{"cutouts": [{"punch": {"motif": "pip"}, "place": {"round": 1e300, "down": 1e300}}]}`
  expect_a_whole_peel(json.decode<Design>(saved))
}
