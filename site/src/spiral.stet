// The knife's path, which winds round the apple from the stalk to the base.
//
// It goes in equal steps. At each step, the ribbon reaches from where the knife was a turn ago down
// to where it is now, and that line across the ribbon is called a rib.
import json { Json }

pub const steps_per_turn = 60

// Widths are in tenths of a millimetre, on an apple that's 8 cm across.
pub const thinnest = 70
pub const broadest = 250
pub const stalk_to_base = 1250
pub type Width = Int where thinnest <= it <= broadest

// The depth of the base. Depths are measured down the skin from the stalk, in units so small that
// a knife which is held at some width goes that many deeper with each step.
pub const base = stalk_to_base * steps_per_turn

// From this depth down, the knife was held at this width.
pub data Guide { depth: Int, width: Width }
Guide is Json

pub type Spiral { pub readonly widest: Width, depths: List<Int> }
  claim @depths.size > 0 and @depths[0] == 0
  claim every depth in @depths { 0 <= depth < base }
  claim every i in 1..@depths.size { thinnest <= @depths[i] - @depths[i - 1] <= @widest }
  claim base - @depths[@depths.size - 1] <= @widest

// Follows the guides, but never pares wider than `widest`.
pub fn Spiral.new(guides: [Guide], widest: Width) -> Spiral {
  claim result.widest == widest and follows(result, guides)

  var depths: List<Int> = [0]
  var depth: Int = width_at(guides, 0, widest)
  while depth < base {
    invariant depth == deeper(depths[depths.size - 1], guides, widest)
    invariant every i in 1..depths.size { depths[i] == deeper(depths[i - 1], guides, widest) }

    depths.push(depth)
    depth += width_at(guides, depth, widest)
  }

  Spiral { widest, depths }
}

pub fn width_at(guides: [Guide], depth: Int, widest: Width) -> Width {
  claim result == min(held_at(guides, depth), widest)

  guide = guides.last_where(guide => guide.depth <= depth) else return widest
  min(guide.width, widest)
}

// The width at which the hand holds the knife. A later guide overrules an earlier one.
pub spec fn held_at(guides: [Guide], depth: Int) -> Int {
  last = guides.last() else return broadest
  if last.depth <= depth { last.width } else { held_at(guides[..guides.size - 1], depth) }
}

// Each step of the cut goes as much deeper as the knife is held wide there, if the words allow it,
// until the cut reaches the base.
pub spec fn follows(spiral: Spiral, guides: [Guide]) -> Bool {
  spiral.bottom(0) == 0 and every rib in 0..spiral.last_rib() {
    spiral.bottom(rib + 1) == min(deeper(spiral.bottom(rib), guides, spiral.widest), base)
  }
}

spec fn deeper(depth: Int, guides: [Guide], widest: Int) -> Int {
  depth + min(held_at(guides, depth), widest)
}

// The ribbon goes on for a turn after the knife reaches the base, and tapers to nothing here.
pub fn Spiral.last_rib(self) -> Int { @depths.size + steps_per_turn }

pub fn Spiral.top(self, rib: Int) -> Int { @bottom(rib - steps_per_turn) }

pub fn Spiral.bottom(self, rib: Int) -> Int {
  if rib < 0 { 0 } else { @depths.get(rib) else base }
}

// The rib that covers a place on the apple, which is `step` steps round and `depth` down.
pub fn Spiral.rib_at(self, step: Int, depth: Int) -> Int {
  require 0 <= step < steps_per_turn and 0 <= depth < base
  claim 0 <= result < @last_rib() and covers(self, result, step, depth)

  var rib = step
  while @bottom(rib) <= depth { rib += steps_per_turn }

  rib
}

spec fn covers(spiral: Spiral, rib: Int, step: Int, depth: Int) -> Bool {
  is_rib = 0 <= rib <= spiral.last_rib()
  is_rib and rib % steps_per_turn == step and spiral.top(rib) <= depth < spiral.bottom(rib)
}

// No place on the apple is on the ribbon twice.
pub proof fn covers_each_place_once(spiral: Spiral, a: Int, b: Int, step: Int, depth: Int) {
  require a <= b and covers(spiral, a, step, depth) and covers(spiral, b, step, depth)
  claim a == b
}

pub proof fn is_never_too_wide(spiral: Spiral, rib: Size) {
  claim spiral.bottom(rib) - spiral.top(rib) <= spiral.widest * steps_per_turn

  descends(spiral, rib - steps_per_turn, rib)
}

// Once the knife has been held at one width for a whole turn, the ribbon is exactly that wide.
pub proof fn is_as_wide_as_held(spiral: Spiral, guides: [Guide], rib: Int, width: Width) {
  require follows(spiral, guides) and width <= spiral.widest
  require steps_per_turn <= rib and spiral.bottom(rib) < base
  require every depth in spiral.top(rib)..spiral.bottom(rib) { held_at(guides, depth) == width }
  claim spiral.bottom(rib) - spiral.top(rib) == width * steps_per_turn

  descends_evenly(spiral, guides, rib - steps_per_turn, rib, width)
}

proof fn descends_evenly(spiral: Spiral, guides: [Guide], from: Int, to: Int, width: Width) {
  require follows(spiral, guides) and width <= spiral.widest
  require 0 <= from <= to < spiral.depths.size
  require every depth in spiral.bottom(from)..spiral.bottom(to) { held_at(guides, depth) == width }
  claim spiral.bottom(to) - spiral.bottom(from) == width * (to - from)
  decreases to - from

  if from < to { descends_evenly(spiral, guides, from, to - 1, width) }
}

// However the knife is guided, it never runs into its own cut.
pub proof fn is_never_cut_through(spiral: Spiral, rib: Size) {
  require 0 < rib < spiral.last_rib()
  claim spiral.top(rib) < spiral.bottom(rib)

  descends(spiral, rib - steps_per_turn, rib)
}

pub proof fn descends(spiral: Spiral, from: Int, to: Int) {
  require -steps_per_turn <= from <= to <= Int.max_value()

  spec drop = spiral.bottom(to) - spiral.bottom(from)
  claim 0 <= drop <= spiral.widest * (to - from)
  claim if 0 <= from < to < spiral.depths.size { drop > 0 }

  decreases to - from

  if from < to { descends(spiral, from, to - 1) }
}

// Halving the width makes the ribbon twice as long and its letters half the size. So an even peel's
// length, in the stencil's squares, is this number divided by the square of its width.
const skin = 198_900_000

// The length that's kept for the two coils, beyond what the words need.
const coils = 2000

// The longest words that the thinnest peel is proved to hold, in the stencil's squares.
pub const most_words = 32_500

// The widest that the knife may pare, for words that are this many squares long.
pub fn widest_for(words: Size) -> Width {
  claim result == thinnest or is_thin_enough(result, words)
  claim every width: Width {
    if width > result { not is_thin_enough(width, words) }
  }

  var width: Width = broadest
  while width > thinnest and not is_thin_enough(width, words) { width -= 1 }

  width
}

// A fifth is added to the words, to leave gaps for cutouts.
fn is_thin_enough(width: Width, words: Size) -> Bool {
  coils + words + words / 5 <= skin / (width * width)
}

pub proof fn more_words_never_allow_a_wider_peel(fewer: Size, more: Size) {
  require fewer <= more
  claim widest_for(more) <= widest_for(fewer)
}
