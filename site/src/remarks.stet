// What the line under the picture says in place of its usual words, and for how long. Other files
// only say what has happened.
import ./viewing { Picture }

// What came of the last thing that was tried.
pub data Remark { words: Text, refuses_cut: Bool = false }

pub var current: Remark? = none
pub live is_cut_refused = @current is some(remark) and remark.refuses_cut

// What can happen while a remark is showing.
pub type Happening =
  | design_changed
  | knife_advanced
  | tab_changed
  | tool_taken_up
  | tool_used
  | five_seconds_passed

fn ends_remark(happening: Happening, picture: Picture) -> Bool {
  match happening {
    :design_changed | :tab_changed | :tool_taken_up | :tool_used => true
    // It advances in every frame, so nobody could read a remark while it ran.
    :knife_advanced => false
    :five_seconds_passed => picture == :apple
  }
}

pub fn hear(happening: Happening) {
  if ends_remark(happening, viewing.picture) { @current = none }
}

pub fn tell(words: Str) { show(Remark { words }) }
pub fn refuse_cut(reason: Str) { show(Remark { words: reason, refuses_cut: true }) }

action show(remark: Remark) {
  restart if running

  @current = remark
  await sleep(5s)
  hear(:five_seconds_passed)
}
