// Spreads the words along a peel that's thinner than they need. This only proposes where each
// should start: lettering.stet decides.
import math { pi }
import ./lettering { Block, length_of }
import ./point { shares }
import ./ribbon { Ribbon, Spot }
import ./spelling { Letter, word_gap }
import ./spiral { Guide, Spiral, width_at }

// The words keep this many squares from the end, since lengths are only estimated here.
const margin = 200.0

// `first` is its first letter. With the sentence set close, that's `start` squares after the
// middle, and the word is `rank` words after it.
data Word { first: Int, start: F64, rank: F64 }

// Where each letter would like to start. One that's inside a word just follows the one before.
// `blocks` has the room that each takes.
//
// A word starts as soon as the cut is as deep as that word would be on an even peel, of the width
// that the knife has there. That never looks ahead, so guiding the knife moves no word behind it.
pub fn wishes_for(
  letters: [Letter],
  blocks: [Block],
  guides: [Guide],
  ribbon: Ribbon,
) -> List<Int> {
  if blocks.is_empty() { return [] }
  (widest, length) = (ribbon.spiral.widest, F64(length_of(blocks)))
  room = F64(Ribbon(Spiral([], widest)).length())
  words = words_in(letters, blocks)
  var wishes = List.filled(blocks.size, 0), rib = 0
  var width = widest, spread = Spread(words, length, room, 1.0)
  for word in words {
    loop {
      held = width_at(guides, ribbon.spiral.bottom(rib), widest)
      if held != width {
        width = held
        spread = Spread(words, length, room, (F64(widest) / F64(width)).powi(2))
      }

      due = max(ribbon.rib_down(spread.share_down(word)), F64(rib))
      if due < F64(rib + 1) {
        wishes[word.first] = ribbon.square_at(Spot { rib: due, across: 0.5 }).x.to_int_clamped()
        break
      }

      rib += 1
    }
  }

  wishes
}

fn words_in(letters: [Letter], blocks: [Block]) -> List<Word> {
  middle = F64(letters.count(letter => letter.follows_space)) / 2.0
  var words = List<Word>(), start = -F64(length_of(blocks)) / 2.0
  for i, block in blocks {
    if i > 0 { start += F64(blocks[i - 1].width + block.gap) }
    if i == 0 or letters[i].follows_space {
      words.push(Word { first: i, start, rank: F64(words.size) - middle })
    }
  }

  words
}

// How the words lie on an even peel that's `room` squares long. Each gap between them has `extra`
// added, and the sentence is `early` of the middle.
data Spread { room: F64, extra: F64, early: F64 }

// The peel is `stretch` times as long as the widest, and the sentence is stretched to match. But
// the knife may go back to its widest anywhere, so no word may start too late for the rest to fit
// then. If one would, the sentence starts early, and its gaps close up for as long as that helps.
fn Spread.new(words: [Word], length: F64, least_room: F64, stretch: F64) -> Spread {
  full_extra = (stretch - 1.0) * length / F64(words.size)
  var best = Spread { room: stretch * least_room, extra: full_extra, early: F64.infinity() }
  for share in reverse shares(8) {
    extra = share * full_extra
    var early = 0.0
    for word in words {
      rest = length / 2.0 - word.start
      latest = stretch * (least_room / 2.0 - margin - rest)
      early = max(early, word.start + word.rank * extra - latest)
    }

    if early >= best.early { break }
    best = Spread { ..best, extra, early }
  }

  best
}

// How far from the stalk to the base a word starts. Equal heights of a sphere have equal areas.
fn Spread.share_down(self, word: Word) -> F64 {
  var from_middle = word.start + word.rank * @extra - @early

  // A word that's set close asks for less than its gap, so that rounding can't widen that.
  if word.first > 0 and @extra == 0.0 { from_middle -= F64(word_gap) }
  (-2.0 * from_middle / @room).acos() / pi
}
