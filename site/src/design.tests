import ./motifs { Punch }
import ./ribbon { Place, Spot }
import ./samples { guides_for }

// This doesn't call Design.peel, which mending and discarding go by.
fn shown_for(design: Design) -> Peel {
  Peel(spell(design.message).letters, design.guides, design.cutouts)
}

fn expect_a_whole_peel(design: Design) {
  (letters, peel) = (spell(design.message).letters, shown_for(design))
  expect peel.snips.size + peel.set_aside == letters.size + design.cutouts.size
}

test "any design makes a peel, and none of its marks goes missing" (design: Design) {
  set_time_limit(120s)
  expect_a_whole_peel(design)
}

test "a saved cutout that's far off the apple is brought onto it" {
  saved = `{"cutouts": [{"punch": {"motif": "pip"}, "place": {"round": 1e300, "down": 1e300}}]}`
  expect_a_whole_peel(json.decode<Design>(saved))
}

fn shows(peel: Peel, holes: [List<Spot>]) -> Bool { peel.snips.any(snip => snip.holes == holes) }

// They're crowded round the apple's waist, where the words are, so that most have to slide.
fn near_waist(round: u8, down: u8) -> Place {
  Place { round: F64(round) / 100.0, down: 1.3 + F64(down) / 500.0 }
}

test "mending or adding one cutout leaves every other mark just where it's shown" (
  widths: [Width],
  tries: [(Punch, u8, u8)],
  pressed: u8,
) {
  set_time_limit(120s)
  cutouts = tries.map(((punch, round, down)) => Cutout { punch, place: near_waist(round, down) })
  var design = Design { message: "For my dearest friend", guides: guides_for(widths), cutouts }
  before = shown_for(design)
  mended = before.snips.get(18 + pressed % max(before.snips.size - 18, 1)) else return
  :cutout(index) = mended.mark.source else panic("the message has 18 letters")
  design.mend(index)
  after = shown_for(design)
  expect design.cutouts.size == cutouts.size - 1
  expect before.snips.all(snip => snip == mended or shows(after, snip.holes))

  trial = after.try_punch(Punch { motif: :pip, scale: 70 }, mended.holes[0][0])
  if trial.refusal is not none { return }
  design.cutouts.push(trial.cutout)
  added = shown_for(design)
  expect shows(added, trial.snip.holes) and after.snips.all(snip => shows(added, snip.holes))
}

// The long words leave some cutouts no room, and the rest compete for the gaps between them.
test "discarding removes as many cutouts as were set aside, and changes nothing else" (
  design: Design,
  tries: [(Punch, u8, u8)],
) {
  set_time_limit(120s)
  cutouts = tries.map(((punch, round, down)) => Cutout { punch, place: near_waist(round, down) })
  message = "{"W".repeat(22)} ".repeat(3)
  crowded = Design { ..design, message, cutouts: cutouts + design.cutouts + cutouts }
  var tidied = copy crowded
  tidied.discard_set_aside()

  (before, after) = (shown_for(crowded), shown_for(tidied))
  expect after.snips.map(snip => snip.holes) == before.snips.map(snip => snip.holes)
  expect after.set_aside == 0 and tidied.cutouts.size == crowded.cutouts.size - before.set_aside
  expect tidied.cutouts.all(cutout => crowded.cutouts.has(cutout))
  expect Design { ..tidied, cutouts: crowded.cutouts } == crowded
  if before.set_aside > 0 { expect tidied != crowded }
}
