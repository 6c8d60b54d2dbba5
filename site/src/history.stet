// Undo's history, and where each of its steps ends. Other files only say what has happened.
//
// A change joins the step before it if `is_one_step` says so, and nothing in between `ends_step`.
import extra/undo
import ./design { Design }

// What a change is part of. A `one_off` is a single choice, such as a paper or a cutout. A width is
// `guiding` if it's set while the knife runs.
pub type Activity =
  | one_off
  | writing
  | setting_width
  | paring
  | guiding
  | copying
  | swirling
  | mixing
  | sizing

fn is_one_step(last: Activity, next: Activity) -> Bool {
  match (last, next) {
    (_, :one_off) => false
    // A cut takes in the widths that are set during it.
    (:paring | :guiding, :paring | :guiding) => true
    else => last == next
  }
}

// What can come between two changes.
pub type Interruption =
  | edited(erased: Int, was_trimmed: Bool)
  | reached_another_control(is_paring: Bool)
  | knife_put_down
  | undid_or_redid
  | changed_elsewhere

fn ends_step(interruption: Interruption) -> Bool {
  match interruption {
    // Words that are wiped out at a stroke can be brought back, as can those before a long paste.
    :edited(erased, was_trimmed) => erased > 1 or was_trimmed
    // A cut that's under way stays one step, or reaching for Undo would split it.
    :reached_another_control(is_paring) => not is_paring
    // Leaving the window puts the knife down even if it's idle, and so ends any step.
    :knife_put_down | :undid_or_redid | :changed_elsewhere => true
  }
}

var designs = undo.History<Design>.new(max_steps: 200)

// The last change's activity, until its step is ended.
var open_step: Activity? = none

// `before` is the design as it was until this change.
pub fn record(before: Design, activity: Activity) {
  does_join = @open_step is some(last) and is_one_step(last, activity)
  if not does_join { @designs.record(before) }
  @open_step = activity
}

pub fn hear(interruption: Interruption) {
  if ends_step(interruption) { @open_step = none }
}

pub type Travel = undo | redo

pub fn can_travel(way: Travel) -> Bool {
  if way == :undo { @designs.can_undo() } else { @designs.can_redo() }
}

// Returns false if there's no step that way.
pub fn travel(way: Travel, edit design: Design) -> Bool {
  hear(:undid_or_redid)
  if way == :undo { @designs.undo(edit design) } else { @designs.redo(edit design) }
}

// This is for a change in another tab, whose work Undo would otherwise erase.
pub fn forget() {
  hear(:changed_elsewhere)
  @designs.clear()
}
