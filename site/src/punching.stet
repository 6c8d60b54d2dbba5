// Adding and mending cutouts, and what the knife says when it won't.
import ./motifs { Lean, Motif, Punch, Scale }
import ./peel { Cutout }
import ./ribbon { Spot }
import ./stencil { Refusal }
import ./studio

// Beyond this many, the picture would be too slow to move.
const most_cutouts = 200

pub type Tool = knife | punch | mend

pub var tool = Tool.knife
pub var punch = Punch { motif: :leaf, lean: 15 }

// What came of the last thing that was tried, if that needs saying. It holds for one revision of
// the design, and is fresh for a few seconds.
var told: Text? = none
var told_at = 0
pub live remark = if @told_at == studio.revision { @told } else { none }
pub live fresh_remark = if tell.running { @remark } else { none }

pub fn drop_remark() { @told = none }

pub fn take_up(wanted: Tool) {
  @tool = wanted
  drop_remark()
}

pub fn choose(motif: Motif) {
  take_up(:punch)
  @punch.motif = motif
}

pub fn set_scale(scale: Scale) {
  take_up(:punch)
  @punch.scale = scale
}

pub fn set_lean(lean: Lean) {
  take_up(:punch)
  @punch.lean = lean
}

pub fn use_tool(spot: Spot) {
  drop_remark()
  match @tool {
    :knife => {}
    :punch => cut_at(spot)
    :mend => mend_at(spot)
  }
}

fn cut_at(spot: Spot) {
  trial = studio.peel.try_punch(@punch, spot)
  if trial.refusal is some(refusal) { tell(explain(refusal)) } else { add([trial.cutout]) }
}

pub fn fill_gaps() {
  take_up(:punch)
  cutouts = studio.peel.fillers(@punch)
  if cutouts.is_empty() { tell("There’s no gap left that’s large enough.") } else { add(cutouts) }
}

fn add(cutouts: [Cutout]) {
  room = (most_cutouts - studio.design.cutouts.size).clamp(0, cutouts.size)
  studio.add_cutouts(cutouts[..room])
  if room < cutouts.size {
    tell("One peel holds {most_cutouts} cutouts. Mend some to cut more.")
  }
}

fn explain(refusal: Refusal) -> Text {
  :too_near(mark) = refusal else return "Not there: so near the edge, the peel could part."
  neighbor: Text = match mark.source {
    :letter(index) => "the “{studio.spelling.letters[index].text}”"
    :cutout(_) => "another cutout"
  }

  "Not there: so near {neighbor}, the peel could part."
}

fn mend_at(spot: Spot) {
  match studio.peel.snip_at(spot)?.mark.source {
    some(:cutout(index)) => mend(index)
    some(:letter(_)) => tell("To mend a letter, change your sentence.")
    none => tell("There’s no cutout there to mend.")
  }
}

// Without the remark, it would look as if the cutout hadn't closed.
fn mend(index: Int) {
  waiting = studio.peel.set_aside
  studio.mend(index)
  if studio.peel.set_aside < waiting {
    tell("That’s mended, and made room for a cutout that was set aside.")
  }
}

action tell(words: Text) {
  restart if running

  @told = words
  @told_at = studio.revision
  await sleep(5s)
}
