import math { pi }
import ./geometry { crosses_itself, encloses }
import ./point { bounds }
import ./samples { cutouts_for, guides_for, peel_of }
import ./spelling { Message, longest_message, message_from, spell }
import ./spiral { base, broadest, thinnest }

fn try_at(peel: Peel, punch: Punch, along: Int, across: Int) -> Trial {
  peel.try_punch(punch, peel.ribbon.spot_of(Point(F64(along), F64(across))))
}

const leaf = Punch { motif: :leaf }

test "the longest messages are cut in full" {
  (typed, letters) = each(("W", 1), ("ﬄ", 3), ("i", 1), ("ß", 2))
  expect peel_of(typed.repeat(longest_message)).snips.size == letters * longest_message
}

test "even more lettering than can be typed makes a peel" {
  expect peel_of("W".repeat(500)).snips.size == 411
}

// The claims take snip_for on trust, so this reads its answers back onto the straight strip.
test "each mark's holes are its shape, upright in its patch, and between its ribs" (
  widths: [Width],
  punch: Punch,
) {
  message = "Féb, 69?"
  peel = peel_of(message, widths, [Cutout { punch, place: Place { round: 1.0, down: 0.5 } }])
  shapes = spell(message).letters.map(letter => letter.shape.value) + [punch.shape()]
  expect peel.snips.size == 8
  for i, snip in peel.snips {
    expect snip.holes.map(hole => hole.size) == shapes[i].holes.map(hole => hole.size)
    corners = shapes[i].holes.flat_map(hole => hole)
    for j, spot in snip.holes.flat_map(hole => hole) {
      square = peel.ribbon.square_at(spot)
      expect (square.x - F64(snip.mark.patch.left)).is_near(corners[j].x, 0.001)
      expect (square.y - F64(snip.mark.patch.top)).is_near(corners[j].y, 0.001)
      expect snip.from <= spot.rib <= snip.to
    }
  }
}

test "the words are centered on the widest peel" {
  peel = peel_of("For you, in one piece")
  before = peel.snips[0].mark.patch.left
  after = peel.ribbon.length() - peel.snips[16].mark.patch.right
  expect (before - after).abs() < 30
}

test "guiding the knife doesn't move a letter that it has passed" (early: Width, late: Width) {
  message = "I would peel you an apple every day of the week"
  (steady, guided) = (peel_of(message, [early]), peel_of(message, [early, late]))
  knife = F64(base / 2 / min(early, steady.widest()))
  passed = steady.snips.filter(snip => snip.to <= knife)
  expect passed.size > 5 and guided.snips[..passed.size] == passed
}

// A run of words that are all this many letters long. A few runs make a very lopsided sentence.
data Run { letters: u8, words: u8, is_broad: Bool }

fn sentence_of(runs: [Run]) -> Message {
  words = runs.map(run => {
    word = (if run.is_broad { "W" } else { "I" }).repeat(Int(run.letters) + 1)
    "{word} ".repeat(Int(run.words) + 1)
  })

  message_from(words.join(""))
}

// The bare lengths of the strip: before the words, between each two, and after them.
fn bare_lengths(peel: Peel) -> List<Int> {
  peel.gaps().map(((from, to)) => to - from).filter(length => length > 7)
}

test "on an even peel, the gaps between words are equal, and the sentence is about the middle" (
  first: Run,
  rest: [Run],
  width: Width,
) {
  peel = peel_of(sentence_of([first] + rest), [width])
  bare = bare_lengths(peel)
  between = bare[1..bare.size - 1]
  expect between.all(gap => (gap - between[0]).abs() <= 3 + gap / 200)
  expect (bare[0] - bare[bare.size - 1]).abs() / 2 < peel.ribbon.length() / 8
}

test "a sentence whose second half is much the longer is still spread out, and nearly centered" {
  words = "{"I".repeat(12)} ".repeat(7) + "{"E".repeat(22)} ".repeat(7)
  peel = peel_of(message_from(words), [thinnest])
  bare = bare_lengths(peel)
  expect bare[1] > 500 and (bare[0] - bare[bare.size - 1]).abs() / 2 < peel.ribbon.length() / 15
}

test "an everyday sentence is centered at every width, and spreads out as the peel thins" {
  message = each("Grandmother", "I love you", "I am so extraordinarily fond of you. ".repeat(6))
  var last_gap = Int.max_value()
  for width in thinnest..=peel_of(message).widest() by 3 {
    bare = bare_lengths(peel_of(message, [width]))
    expect (bare[0] - bare[bare.size - 1]).abs() < 30
    expect bare[1] < last_gap
    last_gap = bare[1]
  }
}

// Saved cutouts are placed round these words, so they have to stay put to the square.
test "at the widest cut, the words are set close, from where half the spare skin is above them" (
  first: Run,
  rest: [Run],
) {
  letters = spell(sentence_of([first] + rest)).letters
  peel = Peel(letters, [], [])
  share = F64(letters.sum(letter => letter.gap() + letter.shape.width)) / F64(peel.ribbon.length())
  start = Spot { rib: peel.ribbon.rib_down(share.acos() / pi), across: 0.5 }
  bare = bare_lengths(peel)
  expect F64(bare[0]) == peel.ribbon.square_at(start).x.floor()
  expect bare[1..bare.size - 1].all(gap => gap == 52)
}

// Whether the letters up to a rib stay put when the knife is held at a new width from there on.
fn keeps_passed_letters(message: Str, guides: [Guide], rib: Int, width: Width) -> Bool {
  letters = spell(message).letters
  steady = Peel(letters, guides, [])
  depth = steady.ribbon.spiral.bottom(rib)
  guided = Peel(letters, guides.filter(guide => guide.depth < depth) + [Guide { depth, width }], [])
  passed = steady.snips.filter(snip => snip.to <= F64(rib))
  guided.snips.filter(snip => snip.to <= F64(rib)) == passed
}

test "whatever the words and the paring so far, a new width moves no letter behind the knife" (
  runs: [Run],
  widths: [Width],
  pared: u8,
  width: Width,
) {
  message = sentence_of(runs)
  rib = peel_of(message, widths).ribbon.spiral.last_rib() * pared / 255
  expect keeps_passed_letters(message, guides_for(widths), rib, width)
}

test "a very long word that's begun on the thinnest peel can be finished on the widest" {
  set_time_limit(120s)
  message = message_from("I ".repeat(each(0, 1, 40)) + "W".repeat(each(40, 76, 150, 240)))
  for rib in 0..1100 by 50 {
    expect keeps_passed_letters(message, guides_for([thinnest]), rib, broadest)
  }
}

test "a leaf fits between two words, but not on a letter or over the edge" {
  peel = peel_of("MUM MUM")
  (u, m) = (peel.snips[1].mark, peel.snips[2].mark)
  expect try_at(peel, leaf, m.patch.right + 20, 50).refusal is none
  expect try_at(peel, leaf, u.patch.left + 21, 50).refusal == some(:too_near(u))
  expect try_at(peel, leaf, m.patch.right + 26, 5).refusal == some(:too_near_edge)
}

test "a cutout is cut just where its trial showed it" (
  punch: Punch,
  width: Width,
  along: u8,
  across: u8,
) {
  peel = peel_of("Hello you", [width])
  trial = try_at(peel, punch, peel.ribbon.length() * along / 255, 25 + Int(across) / 5)
  if trial.refusal is none {
    expect peel_of("Hello you", [width], [trial.cutout]).snips.last() == some(trial.snip)
  }
}

test "a cutout stays on its part of the apple when the peel is pared thinner" {
  cutout = Cutout { punch: leaf, place: Place { round: 2.0, down: 1.0 } }
  peel = peel_of("", [each(70, 130, 250)], [cutout])
  place = peel.ribbon.place_of(peel.snips[0].holes[0][6])
  expect place.round.floor_mod(2.0 * pi).is_near(2.0, 0.05)
  expect place.down.is_near(1.0, 0.25)
}

test "a cutout that words have covered moves up to six widths of the ribbon" {
  word = "W".repeat(30)
  plain = peel_of(word)
  last_room = plain.snips[0].mark.patch.left - 4 - leaf.shape().width / 2
  (distance, set_aside) = each((598, 0), (602, 1))
  cutout = try_at(plain, leaf, last_room + distance, 50).cutout
  expect peel_of(word, [], [cutout]).set_aside == set_aside
}

test "a cutout that words have covered doesn't take the place of one that they haven't" {
  words = "{"W".repeat(15)} {"W".repeat(15)}"
  plain = peel_of(words)
  gap = plain.snips[14].mark.patch.right + 26
  pip = try_at(plain, Punch { motif: :pip }, gap - 100, 50).cutout
  heart = try_at(plain, Punch { motif: :heart }, gap, 50)
  cut = peel_of(words, [], [pip, heart.cutout]).snips[30..].map(snip => snip.mark)
  expect cut == [Mark { source: :cutout(1), patch: heart.snip.mark.patch }]
}

test "cutouts that find no room are counted" {
  cutout = Cutout { punch: leaf, place: Place { round: 2.0, down: 1.5 } }
  peel = peel_of("W".repeat(100), [], [cutout])
  expect (peel.snips.size, peel.set_aside) == (100, 1)
}

// The proof is about the straight strip, so this looks at the paper once it's bent.
test "on the flat peel, no hole reaches the edge, itself or another" (
  widths: [Width],
  tries: [(Punch, u8, u8)],
) {
  set_time_limit(120s)
  peel = peel_of("Bob & Zoë", widths, cutouts_for(tries))
  holes = peel.snips.flat_map(snip => snip.holes.map(hole => hole.map(spot => peel.flat.at(spot))))
  for i, hole in holes {
    expect not crosses_itself(hole) and hole.all(point => encloses(peel.flat.outline, point))
    for j, other in holes {
      if i == j or bounds(hole).middle().distance_to(other[0]) > 1.0 { continue }
      expect not hole.any(point => encloses(other, point))
    }
  }
}

test "filling the gaps puts a pip between each two words, and moves no letter" {
  plain = peel_of("one two three")
  filled = peel_of("one two three", [], plain.fillers(Punch { motif: :pip }))
  expect filled.set_aside == 0 and filled.snips[..11] == plain.snips
  for (before, after) in [(2, 3), (5, 6)] {
    (from, to) = (plain.snips[before].to, plain.snips[after].from)
    expect filled.snips.count(snip => from < snip.from and snip.to < to) == 1
  }
}
