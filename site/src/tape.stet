// Measures the ribbon in the stencil's squares, and shows that it's long enough for its words.
//
// It works in whole numbers, since a proof can't follow the sine of a float.
import ./spiral { Spiral, Width, base, descends, most_words, steps_per_turn, widest_for }
import ./stencil { breadth, hem }

// Lengths and sines are counted in millionths.
pub const million = 1_000_000

// This many ribs at each end are too short to hold a mark, and so aren't part of the stencil.
pub const tip = 45

// The step that leads to a rib has four corners. Its level is the sum of their depths.
const lowest = 4 * base
type Level = Int where 0 <= it <= lowest

fn level_at(cut: Spiral, rib: Size) -> Level {
  cut.top(rib - 1) + cut.bottom(rib - 1) + cut.top(rib) + cut.bottom(rib)
}

// The sum of the widths at a step's two ends.
fn widths_at(cut: Spiral, rib: Size) -> Int {
  cut.bottom(rib - 1) - cut.top(rib - 1) + cut.bottom(rib) - cut.top(rib)
}

// The apple's girth, as a share of its waist's. At x of the way down that's the sine of πx, which
// is very nearly πq + πq² + 1.115q³ + 0.21q⁴, where q is x(1 - x).
fn girth(level: Level) -> Int {
  claim 0 <= result <= 2 * million
  claim 28_649 * (result + 5) >= level * (lowest - level)

  q = level * (lowest - level) / (lowest * lowest / million)
  third = 1_115_473 + q * 210_700 / million
  second = 3_141_593 + q * third / million
  first = 3_141_593 + q * second / million
  q * first / million
}

// Measuring the length in widths keeps the stencil's squares square.
fn step_length(level: Level, widths: Int) -> Int {
  breadth * lowest / steps_per_turn * girth(level) / widths
}

// `alongs` has how far each rib is from the first, and `length` is in whole squares between the
// tips.
pub data Tape { alongs: List<Int>, length: Size }

pub fn measure(cut: Spiral) -> Tape {
  claim is_long_for(result.length, cut.widest)

  var alongs: List<Int> = [0]
  for rib in 1..cut.last_rib() + 1 {
    alongs.push(alongs[rib - 1] + step_length(level_at(cut, rib), widths_at(cut, rib)))
  }

  last = cut.last_rib() - tip
  proof tips_are_short(cut)
  proof takes_its_skin(alongs, cut, last)
  proof little_is_left(
    level_at(cut, tip),
    level_at(cut, last),
    cut.widest,
    alongs[last] - alongs[tip],
  )
  Tape { length: (alongs[last] - alongs[tip]) / million, alongs }
}

// However it's pared, a ribbon has about four fifths of the length of an even one at its widest, or
// more. The rest is lost to the proof, which takes the sine for a parabola.
pub spec fn is_long_for(length: Int, widest: Int) -> Bool {
  (length + 100) * widest * widest >= 160 * million
}

pub proof fn holds_its_words(length: Size, words: Size) {
  require words <= most_words and is_long_for(length, widest_for(words))
  claim words + 2 * hem <= length
}

spec fn is_measured(alongs: [Int], cut: Spiral) -> Bool {
  every rib in 1..alongs.size {
    widths_at(cut, rib) != 0
      and alongs[rib] == alongs[rib - 1] + step_length(level_at(cut, rib), widths_at(cut, rib))
  }
}

// The proof is that the ribbon takes all the skin, so if it's narrow it has to be long. This is in
// proportion to the skin above a level, less a hundredth for going down in steps.
spec fn skin_above(level: Int) -> Int {
  3 * lowest * level * level - 2 * level * level * level - 910 * million * level
}

// The most skin that a length of ribbon can take, in the same units.
spec fn skin_in(length: Int, widest: Int) -> Int { 166 * length * widest * widest }

proof fn step_takes_its_skin(before: Level, level: Level, widths: Int, widest: Width) {
  require 0 <= level - before <= 4 * widest and 0 < widths <= 2 * steps_per_turn * widest
  claim skin_above(level) - skin_above(before) <= skin_in(step_length(level, widths), widest)

  spec length = step_length(level, widths)
  spec drop = level - before
  spec band = 12 * level * (lowest - level) - 2 * million

  // The narrower a step is, the more squares long it is. It goes at most one width deeper.
  prove 83 * length * widest >= band
  prove 83 * length * widest * drop >= band * drop
  band_is_thin(level, drop)
}

// The skin between two near levels is at most the girth times the drop.
proof fn band_is_thin(level: Level, drop: Int) {
  require 0 <= drop <= 1000
  claim 2 * (skin_above(level) - skin_above(level - drop))
    <= (12 * level * (lowest - level) - 2 * million) * drop
}

proof fn takes_its_skin(alongs: [Int], cut: Spiral, rib: Size) {
  require is_measured(alongs, cut) and tip <= rib < alongs.size
  claim skin_above(level_at(cut, rib)) - skin_above(level_at(cut, tip))
    <= skin_in(alongs[rib] - alongs[tip], cut.widest)
  decreases rib

  if rib > tip {
    takes_its_skin(alongs, cut, rib - 1)
    step_is_small(cut, rib)
    step_takes_its_skin(level_at(cut, rib - 1), level_at(cut, rib), widths_at(cut, rib), cut.widest)
  }
}

proof fn step_is_small(cut: Spiral, rib: Size) {
  require rib > tip
  claim 0 <= level_at(cut, rib) - level_at(cut, rib - 1) <= 4 * cut.widest
  claim 0 <= widths_at(cut, rib) <= 2 * steps_per_turn * cut.widest

  descends(cut, rib - steps_per_turn, rib)
  descends(cut, rib - steps_per_turn - 1, rib - 1)
}

proof fn tips_are_short(cut: Spiral) {
  claim cut.last_rib() >= 2 * tip
  claim level_at(cut, tip) <= (2 * tip + 1) * cut.widest
  claim lowest - level_at(cut, cut.last_rib() - tip) <= (2 * tip + 1) * cut.widest

  spec end = cut.last_rib() - steps_per_turn
  descends(cut, 0, tip)
  descends(cut, end - tip, end)
}

// The skin that's in the two tips is worth under a hundred squares.
proof fn little_is_left(first: Level, last: Level, widest: Width, length: Int) {
  require first <= (2 * tip + 1) * widest and lowest - last <= (2 * tip + 1) * widest
  require skin_above(last) - skin_above(first) <= skin_in(length, widest)
  claim is_long_for(length / million, widest)
}
