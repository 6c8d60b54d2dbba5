import ./helpers { crosses_itself, encloses, guides_for }
import ./point { bounds }
import ./spelling { longest_message, spell }
import ./spiral { base }

fn peel_of(message: Str, widths: [Width] = [], cutouts: [Cutout] = []) -> Peel {
  Peel(spell(message).letters, guides_for(widths), cutouts)
}

fn try_at(peel: Peel, punch: Punch, along: Int, across: Int) -> Trial {
  peel.try_punch(punch, peel.ribbon.spot_of(Point(F64(along), F64(across))))
}

const leaf = Punch { motif: :leaf }

test "the longest messages are cut in full" {
  (typed, letters) = each(("W", 1), ("ﬄ", 3), ("i", 1), ("ß", 2))
  expect peel_of(typed.repeat(longest_message)).snips.size == letters * longest_message
}

test "even more lettering than can be typed makes a peel" {
  expect peel_of("W".repeat(500)).snips.size == 411
}

// The claims take snip_for on trust, so this reads its answers back onto the straight strip.
test "each mark's holes are its shape, upright in its patch, and between its ribs" (
  widths: [Width],
  punch: Punch,
) {
  message = "Féb, 69?"
  peel = peel_of(message, widths, [Cutout { punch, place: Place { round: 1.0, down: 0.5 } }])
  shapes = spell(message).letters.map(letter => letter.shape.value) + [punch.shape()]
  expect peel.snips.size == 8
  for i, snip in peel.snips {
    expect snip.holes.map(hole => hole.size) == shapes[i].holes.map(hole => hole.size)
    corners = shapes[i].holes.flat_map(hole => hole)
    for j, spot in snip.holes.flat_map(hole => hole) {
      square = peel.ribbon.square_at(spot)
      expect (square.x - F64(snip.mark.patch.left)).is_near(corners[j].x, 0.001)
      expect (square.y - F64(snip.mark.patch.top)).is_near(corners[j].y, 0.001)
      expect snip.from <= spot.rib <= snip.to
    }
  }
}

test "the words are centered on the widest peel" {
  peel = peel_of("For you, in one piece")
  before = peel.snips[0].mark.patch.left
  after = peel.ribbon.length() - peel.snips[16].mark.patch.right
  expect (before - after).abs() < 30
}

test "guiding the knife doesn't move a letter that it has passed" (early: Width, late: Width) {
  message = "I would peel you an apple every day of the week"
  (steady, guided) = (peel_of(message, [early]), peel_of(message, [early, late]))
  knife = F64(base / 2 / min(early, steady.widest()))
  passed = steady.snips.filter(snip => snip.to <= knife)
  expect passed.size > 5 and guided.snips[..passed.size] == passed
}

test "a leaf fits between two words, but not on a letter or over the edge" {
  peel = peel_of("MUM MUM")
  (u, m) = (peel.snips[1].mark, peel.snips[2].mark)
  expect try_at(peel, leaf, m.patch.right + 20, 50).refusal is none
  expect try_at(peel, leaf, u.patch.left + 21, 50).refusal == some(:too_near(u))
  expect try_at(peel, leaf, m.patch.right + 26, 5).refusal == some(:too_near_edge)
}

test "a cutout is cut just where its trial showed it" (
  punch: Punch,
  width: Width,
  along: u8,
  across: u8,
) {
  peel = peel_of("Hello you", [width])
  trial = try_at(peel, punch, peel.ribbon.length() * along / 255, 25 + Int(across) / 5)
  if trial.refusal is none {
    expect peel_of("Hello you", [width], [trial.cutout]).snips.last() == some(trial.snip)
  }
}

test "a cutout stays on its part of the apple when the peel is pared thinner" {
  cutout = Cutout { punch: leaf, place: Place { round: 2.0, down: 1.0 } }
  peel = peel_of("", [each(70, 130, 250)], [cutout])
  place = peel.ribbon.place_of(peel.snips[0].holes[0][6])
  expect place.round.floor_mod(2.0 * pi).is_near(2.0, 0.05)
  expect place.down.is_near(1.0, 0.25)
}

test "a cutout that words have covered moves up to six widths of the ribbon" {
  word = "W".repeat(30)
  plain = peel_of(word)
  last_room = plain.snips[0].mark.patch.left - 4 - leaf.shape().width / 2
  (distance, set_aside) = each((598, 0), (602, 1))
  cutout = try_at(plain, leaf, last_room + distance, 50).cutout
  expect peel_of(word, [], [cutout]).set_aside == set_aside
}

test "a cutout that words have covered doesn't take the place of one that they haven't" {
  words = "{"W".repeat(15)} {"W".repeat(15)}"
  plain = peel_of(words)
  gap = plain.snips[14].mark.patch.right + 26
  pip = try_at(plain, Punch { motif: :pip }, gap - 100, 50).cutout
  heart = try_at(plain, Punch { motif: :heart }, gap, 50)
  cut = peel_of(words, [], [pip, heart.cutout]).snips[30..].map(snip => snip.mark)
  expect cut == [Mark { source: :cutout(1), patch: heart.snip.mark.patch }]
}

test "cutouts that find no room are counted" {
  cutout = Cutout { punch: leaf, place: Place { round: 2.0, down: 1.5 } }
  peel = peel_of("W".repeat(100), [], [cutout])
  expect (peel.snips.size, peel.set_aside) == (100, 1)
}

// The proof is about the straight strip, so this looks at the paper once it's bent.
test "on the flat peel, no hole reaches the edge, itself or another" (
  widths: [Width],
  tries: [(Punch, u8, u8)],
) {
  set_time_limit(120s)
  cutouts = tries.map(((punch, round, down)) => Cutout {
    punch,
    place: Place { round: F64(round), down: F64(down) / 255.0 * pi },
  })

  peel = peel_of("Bob & Zoë", widths, cutouts)
  holes = peel.snips.flat_map(snip => snip.holes.map(hole => hole.map(spot => peel.flat.at(spot))))
  for i, hole in holes {
    expect not crosses_itself(hole) and hole.all(point => encloses(peel.flat.outline, point))
    for j, other in holes {
      if i == j or bounds(hole).middle().distance_to(other[0]) > 1.0 { continue }
      expect not hole.any(point => encloses(other, point))
    }
  }
}

test "filling the gaps puts a pip between each two words, and moves no letter" {
  plain = peel_of("one two three")
  filled = peel_of("one two three", [], plain.fillers(Punch { motif: :pip }))
  expect filled.set_aside == 0 and filled.snips[..11] == plain.snips
  for (before, after) in [(2, 3), (5, 6)] {
    (from, to) = (plain.snips[before].to, plain.snips[after].from)
    expect filled.snips.count(snip => from < snip.from and snip.to < to) == 1
  }
}
