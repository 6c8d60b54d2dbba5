// All that someone has chosen. The peel is worked out from this, so any design makes a whole one.
import json { Json }
import ./peel { Cutout, Peel }
import ./printing { Printing }
import ./spelling { Message, spell }
import ./spiral { Guide, Width, base, broadest, held_at, width_at }
import ./variety { Variety }
import ./wreath { Wreath }

// A share of the way from the stalk to the base.
pub type Progress = F64 where 0.0 <= it <= 1.0

pub data Design {
  message: Message = "I would peel you an apple every day of my life",
  variety: Variety = :scarlet,
  guides: List<Guide> = [],
  // A first visit finds the peel begun, which shows what the page is for.
  pared: Progress = 0.55,
  cutouts: List<Cutout> = [],
  wreath: Wreath = Wreath {},
  printing: Printing = Printing {},
  // A hole to hang the ornament by. It only gets one where there's room.
  wants_eyelet: Bool = false,
}

Design is Json

// The first words of one's own get a whole apple, in place of the half-pared sample.
pub fn Design.write(edit self, take message: Message) {
  claim @message == old message

  // The width that was last set is the one that holds at the base.
  claim held_at(@guides, base) == held_at(old @guides, base)

  sample = Design {}
  if @message == sample.message and @pared == sample.pared {
    @pared = 0.0
    if not @guides.is_empty() { @guides = [Guide { depth: 0, width: @width(broadest) }] }
  }

  @message = message
}

// The width that was last set, or the words' limit if that's less. This doesn't ask where the knife
// is, since new words can leave it a little above the depth at which that width was set.
pub fn Design.width(self, widest: Width) -> Width {
  claim result == min(held_at(@guides, base), widest)

  width_at(@guides, base, widest)
}

fn Design.peel(self) -> Peel { Peel(spell(@message).letters, @guides, @cutouts) }

pub fn Design.mend(edit self, index: Int) { @cutouts = @peel().without(index, @cutouts) }

pub fn Design.discard_set_aside(edit self) { @cutouts = @peel().without_set_aside(@cutouts) }

// Holds the knife at this width from `depth` down to the base.
pub fn Design.guide(edit self, depth: Int, width: Width) {
  claim every other: Int {
    held_at(@guides, other) == if other < depth { held_at(old @guides, other) } else { width }
  } by {
    deeper_guides_dont_matter(old @guides, depth, other)
  }

  @guides.retain(guide => guide.depth < depth)
  @guides.push(Guide { depth, width })
}

proof fn deeper_guides_dont_matter(guides: [Guide], depth: Int, other: Int) {
  claim if other < depth {
    held_at(guides.filter(guide => guide.depth < depth), other) == held_at(guides, other)
  }

  if guides.size > 0 {
    deeper_guides_dont_matter(guides[..guides.size - 1], depth, other)
  }
}
