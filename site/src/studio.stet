// The design that's being worked on, and its peel.
import ./design { Design, Progress }
import ./peel { Cutout, Peel }
import ./spelling { message_from, spell }
import ./spiral { thinnest, width_at }
import ./variety { Variety }
import ./wreath { Wreath }

pub var design = Design {}

// These are kept apart so that a change to one doesn't redo the work for the others.
live message = @design.message
live guides = @design.guides
live cutouts = @design.cutouts

pub live spelling = spell(@message)
pub live peel = Peel(@spelling.letters, @guides, @cutouts)

pub live is_whole = @design.pared == 0.0
pub live is_pared = @design.pared == 1.0

// The rib that the cut has reached, and how deep it is there.
pub live cut_rib = @peel.ribbon.rib_down(@design.pared)
live cut_depth = @peel.ribbon.spiral.bottom(@cut_rib.ceil().to_int_clamped())

pub live width = width_at(@guides, @cut_depth, @peel.widest())

// The first words of one's own get a whole apple, in place of the half-pared sample.
pub fn write(typed: Str) {
  sample = Design {}
  if @design.message == sample.message and @design.pared == sample.pared { @design.pared = 0.0 }
  @design.message = message_from(typed)
}

pub fn choose_variety(variety: Variety) { @design.variety = variety }

pub fn hold_knife(wish: Int) {
  allowed = wish.clamp(thinnest, @peel.widest())
  if allowed != @width { @design.guide(@cut_depth, allowed) }
}

pub fn pare_to(progress: Progress) { @design.pared = progress }

// The words and the cutouts are kept.
pub fn pare_again() {
  @design.pared = 0.0
  @design.guides = []
}

pub fn add_cutouts(added: [Cutout]) { @design.cutouts.extend(added) }

pub fn remove_cutout(index: Int) { _ = @design.cutouts.remove(index) }

pub fn arrange(wreath: Wreath) { @design.wreath = wreath }
