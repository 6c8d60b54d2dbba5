// The design that's being worked on, with its peel, its history and its saved copy.
import storage
import extra/undo
import ./design { Design, Progress }
import ./peel { Cutout, Peel }
import ./printing { Centimetres, Printing }
import ./spelling { message_from, spell }
import ./spiral { thinnest }
import ./variety { Variety }
import ./wreath { Copies, Swirl }

live saved = storage.slot("design", Design {}, on.outside_change: adopt_saved())

pub var design = @saved.value

// Changes that follow one another in the same activity are undone together. No two controls share
// one, except that a cut takes in the widths that are set during it.
type Activity = writing | setting_width | paring | copying | swirling | mixing | sizing

pub var history = undo.History<Design>.new(max_steps: 200)
var activity: Activity? = none

// This counts the changes to the design, apart from the knife's advance.
pub var revision = 0

// These are kept apart so that a change to one doesn't redo the work for the others.
pub live message = @design.message
pub live guides = @design.guides
live cutouts = @design.cutouts
pub live variety = @design.variety
pub live wreath = @design.wreath
pub live print_choice = @design.printing
pub live wants_eyelet = @design.wants_eyelet

pub live spelling = spell(@message)
pub live peel = Peel(@spelling.letters, @guides, @cutouts)

// All that the peel is made from, which is quicker to compare than the peel.
pub live shaping = (@message, @guides, @cutouts)

pub live is_whole = @design.pared == 0.0
pub live is_pared = @design.pared == 1.0

// The rib that the cut has reached, and how deep it is there.
pub live cut_rib = @peel.ribbon.rib_down(@design.pared)
live cut_depth = @peel.ribbon.spiral.bottom(@cut_rib.ceil().to_int_clamped())

pub live width = @design.width(@peel.widest())

// Words that are wiped out at a stroke can be brought back by Undo.
pub fn write(typed: Str) {
  if count_erased(@design.message, typed) > 1 { end_step() }
  change(:writing, it => it.write(message_from(typed)))
}

// An edit replaces one run of characters, and keeps those on each side of it.
fn count_erased(before: Str, after: Str) -> Int {
  (was, now) = (before.chars.list(), after.chars.list())
  start = shared_start(was, now)
  was.size - start - shared_start(was[start..].reversed(), now[start..].reversed())
}

fn shared_start(a: [Char], b: [Char]) -> Size {
  var count: Size = 0
  while count < min(a.size, b.size) and a[count] == b[count] { count += 1 }
  count
}

pub fn choose_variety(variety: Variety) { change(none, it => it.variety = variety) }

pub fn hold_knife(wish: Int, is_paring: Bool) {
  (depth, allowed) = (@cut_depth, wish.clamp(thinnest, @peel.widest()))
  if allowed == @width { return }
  change(if is_paring { :paring } else { :setting_width }, it => it.guide(depth, allowed))
}

pub fn pare_to(progress: Progress) { change(:paring, it => it.pared = progress) }

// The words and the cutouts are kept.
pub fn pare_again() {
  change(none, it => {
    it.pared = 0.0
    it.guides = []
  })
}

pub fn add_cutouts(added: [Cutout]) { change(none, it => it.cutouts.extend(added)) }

pub fn mend(index: Int) { change(none, it => it.mend(index)) }

pub fn discard_set_aside() { change(none, it => it.discard_set_aside()) }

pub fn clear_cutouts() { change(none, it => it.cutouts.clear()) }

pub fn set_copies(copies: Copies) { change(:copying, it => it.wreath.copies = copies) }

pub fn set_swirl(swirl: Swirl) { change(:swirling, it => it.wreath.swirl = swirl) }

pub fn mix_papers(is_mixed: Bool) { change(:mixing, it => it.wreath.is_mixed = is_mixed) }

pub fn choose_printing(choice: Printing) { change(none, it => it.printing = choice) }

pub fn set_own_size(across: Centimetres) { change(:sizing, it => it.printing.own = across) }

pub fn ask_for_eyelet(is_wanted: Bool) { change(none, it => it.wants_eyelet = is_wanted) }

fn change(doing: Activity?, make_change: fn(edit Design)) {
  var changed = @design
  make_change(edit changed)
  if changed == @design { return }

  if doing is none or doing != @activity { @history.record(@design) }
  if doing != some(:paring) or changed.guides != @design.guides { @revision += 1 }
  @activity = doing
  @design = changed
  @saved.set(@design)
}

// The next change will be undone by itself.
pub fn end_step() { @activity = none }

pub type Travel = undo | redo

pub fn travel(way: Travel) {
  end_step()
  has_moved = if way == :undo { @history.undo(edit @design) } else { @history.redo(edit @design) }
  if not has_moved { return }
  @revision += 1
  @saved.set(@design)
}

// The history is dropped, since Undo would otherwise erase the other tab's work.
fn adopt_saved() {
  end_step()
  @history.clear()
  @revision += 1
  @design = @saved.value
}
