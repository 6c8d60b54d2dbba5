// The picture to keep, which is the wreath if that's showing, and otherwise the ornament.
import ./drawings { ornament }
import ./eyelet { eyelet_for }
import ./layout { Layout, Survey }
import ./studio { Shaping }
import ./viewing
import ./wreath { Wreath }

live is_wreath = viewing.picture == :wreath
pub live name: Text = if @is_wreath { "wreath" } else { "ornament" }
live noun: Text = if @is_wreath { "wreath" } else { "peel" }
pub live caption = "A {@noun} that says: {studio.spelling.words()}"

live drawing = if @is_wreath { studio.wreath.drawing(studio.peel) } else { ornament(studio.peel) }

// These lack the eyelet, so that a change of size doesn't write out every letter again.
live marked_pieces = @drawing.pieces(studio.variety, is_mixed: studio.wreath.is_mixed)

// All that the drawing depends on.
data Subject { shaping: Shaping, wreath: Wreath? }

live subject = Subject {
  shaping: studio.shaping,
  wreath: if @is_wreath { some(studio.wreath) } else { none },
}

// Measuring at every key would slow typing and paring, so it waits for a pause. Until then, the
// layout and the eyelet go by the last drawing that was measured.
data Measured { subject: Subject, survey: Survey }

var measured = Measured { subject: @subject, survey: Survey(@drawing) }
pub live is_measured = @measured.subject == @subject
pub live survey = @measured.survey
pub live layout = Layout(@survey, studio.print_choice)

task measure_after_pause {
  restart on @subject

  await sleep(150ms)
  measure()
}

pub fn measure() {
  if not @is_measured {
    @measured = Measured { subject: @subject, survey: Survey(@drawing) }
  }
}

live needs_eyelet = studio.wants_eyelet and not @is_wreath
pub live eyelet = if @needs_eyelet { eyelet_for(studio.peel, @drawing, @layout) } else { none }
pub live is_eyelet_left_out = @needs_eyelet and @eyelet is none

// What's shown, saved and printed, and the figures that the page gives of it. The eyelet is one
// more hole in the first, and one more tie in the second.
pub live pieces = match @eyelet {
  some(hole) => @marked_pieces.map(piece => piece.with_hole(hole.outline()))
  none => @marked_pieces
}

pub live finish = match @eyelet {
  some(hole) => @layout.finish.with_tie(hole.tie)
  none => @layout.finish
}
