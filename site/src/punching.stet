// Adding and mending cutouts, and what the knife says when it won't.
import ./motifs { Lean, Motif, Punch, Scale }
import ./peel { Cutout }
import ./remarks { refuse_cut, tell }
import ./ribbon { Spot }
import ./stencil { Refusal }
import ./studio

// Beyond this many, the picture would be too slow to move.
const most_cutouts = 200

pub type Tool = knife | punch | mend

pub var tool = Tool.knife
pub var punch = Punch { motif: :leaf, lean: 15 }

pub fn take_up(wanted: Tool) {
  @tool = wanted
  remarks.hear(:tool_taken_up)
}

pub fn choose(motif: Motif) {
  take_up(:punch)
  @punch.motif = motif
}

pub fn set_scale(scale: Scale) {
  take_up(:punch)
  @punch.scale = scale
}

pub fn set_lean(lean: Lean) {
  take_up(:punch)
  @punch.lean = lean
}

pub fn use_tool(spot: Spot) {
  remarks.hear(:tool_used)
  match @tool {
    :knife => {}
    :punch => cut_at(spot)
    :mend => mend_at(spot)
  }
}

fn cut_at(spot: Spot) {
  trial = studio.peel.try_punch(@punch, spot)
  if trial.refusal is some(refusal) { refuse_cut(explain(refusal)) } else { add([trial.cutout]) }
}

pub fn fill_gaps() {
  take_up(:punch)
  cutouts = studio.peel.fillers(@punch)
  if cutouts.is_empty() {
    refuse_cut("There’s no gap left that’s large enough.")
  } else {
    add(cutouts)
  }
}

fn add(cutouts: [Cutout]) {
  room = (most_cutouts - studio.design.cutouts.size).clamp(0, cutouts.size)
  studio.add_cutouts(cutouts[..room])
  if room < cutouts.size {
    refuse_cut("One peel holds {most_cutouts} cutouts. Mend some to cut more.")
  }
}

fn explain(refusal: Refusal) -> Text {
  :too_near(mark) = refusal else return "Not there: so near the edge, the peel could part."
  neighbor: Text = match mark.source {
    :letter(index) => "the “{studio.spelling.letters[index].text}”"
    :cutout(_) => "another cutout"
  }

  "Not there: so near {neighbor}, the peel could part."
}

fn mend_at(spot: Spot) {
  match studio.peel.snip_at(spot)?.mark.source {
    some(:cutout(index)) => mend(index)
    some(:letter(_)) => tell("To mend a letter, change your sentence.")
    none => tell("There’s no cutout there to mend.")
  }
}

// Without the remark, it would look as if the cutout hadn't closed.
fn mend(index: Int) {
  waiting = studio.peel.set_aside
  studio.mend(index)
  if studio.peel.set_aside < waiting {
    tell("That’s mended, and made room for a cutout that was set aside.")
  }
}
