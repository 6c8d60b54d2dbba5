// The design that's being worked on, and its peel.
import ./design { Design }
import ./peel { Peel }
import ./spelling { message_from, spell }
import ./variety { Variety }

pub var design = Design {}

// These are kept apart so that a change to one doesn't redo the work for the others.
live message = @design.message
live guides = @design.guides
live cutouts = @design.cutouts

pub live spelling = spell(@message)
pub live peel = Peel(@spelling.letters, @guides, @cutouts)

pub fn write(typed: Str) { @design.message = message_from(typed) }

pub fn choose_variety(variety: Variety) { @design.variety = variety }
