// The design that's being worked on, with its peel and its saved copy.
import storage
import ./design { Design, Progress }
import ./editing { count_erased }
import ./history { Activity, Travel }
import ./peel { Cutout, Peel }
import ./printing { Centimetres, Printing }
import ./remarks
import ./spelling { Message, spell }
import ./spiral { Guide, thinnest }
import ./variety { Variety }
import ./wreath { Copies, Swirl }

live saved = storage.slot("design", Design {}, on.outside_change: adopt_saved())

pub var design = @saved.value

// These are kept apart so that a change to one doesn't redo the work for the others.
pub live message = @design.message
pub live guides = @design.guides
live cutouts = @design.cutouts
pub live variety = @design.variety
pub live wreath = @design.wreath
pub live print_choice = @design.printing
pub live wants_eyelet = @design.wants_eyelet

pub live spelling = spell(@message)
pub live peel = Peel(@spelling.letters, @guides, @cutouts)

// All that the peel is made from, which is quicker to compare than the peel.
pub data Shaping { message: Message, guides: List<Guide>, cutouts: List<Cutout> }

pub live shaping = Shaping { message: @message, guides: @guides, cutouts: @cutouts }

pub live is_whole = @design.pared == 0.0
pub live is_pared = @design.pared == 1.0

// The rib that the cut has reached, and how deep it is there.
pub live cut_rib = @peel.ribbon.rib_down(@design.pared)
live cut_depth = @peel.ribbon.spiral.bottom(@cut_rib.ceil().to_int_clamped())

pub live width = @design.width(@peel.widest())

pub fn write(message: Message, was_trimmed: Bool = false) {
  history.hear(:edited(count_erased(@design.message, message), was_trimmed))
  change(:writing, it => it.write(message))
}

pub fn choose_variety(variety: Variety) { change(:one_off, it => it.variety = variety) }

pub fn hold_knife(wish: Int, is_paring: Bool) {
  (depth, allowed) = (@cut_depth, wish.clamp(thinnest, @peel.widest()))
  if allowed == @width { return }
  change(if is_paring { :guiding } else { :setting_width }, it => it.guide(depth, allowed))
}

pub fn pare_to(progress: Progress) { change(:paring, it => it.pared = progress) }

// The words and the cutouts are kept.
pub fn pare_again() {
  change(:one_off, it => {
    it.pared = 0.0
    it.guides = []
  })
}

pub fn add_cutouts(added: [Cutout]) { change(:one_off, it => it.cutouts.extend(added)) }

pub fn mend(index: Int) { change(:one_off, it => it.mend(index)) }

pub fn discard_set_aside() { change(:one_off, it => it.discard_set_aside()) }

pub fn clear_cutouts() { change(:one_off, it => it.cutouts.clear()) }

pub fn set_copies(copies: Copies) { change(:copying, it => it.wreath.copies = copies) }

pub fn set_swirl(swirl: Swirl) { change(:swirling, it => it.wreath.swirl = swirl) }

pub fn mix_papers(is_mixed: Bool) { change(:mixing, it => it.wreath.is_mixed = is_mixed) }

pub fn choose_printing(choice: Printing) { change(:one_off, it => it.printing = choice) }

pub fn set_own_size(across: Centimetres) { change(:sizing, it => it.printing.own = across) }

pub fn ask_for_eyelet(is_wanted: Bool) { change(:one_off, it => it.wants_eyelet = is_wanted) }

fn change(activity: Activity, make_change: fn(edit Design)) {
  var changed = @design
  make_change(edit changed)
  if changed == @design { return }

  history.record(@design, activity)
  remarks.hear(if activity == :paring { :knife_advanced } else { :design_changed })
  @design = changed
  @saved.set(@design)
}

pub fn travel(way: Travel) {
  if not history.travel(way, edit @design) { return }
  remarks.hear(:design_changed)
  @saved.set(@design)
}

fn adopt_saved() {
  history.forget()
  remarks.hear(:design_changed)
  @design = @saved.value
}
