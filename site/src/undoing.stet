// Undo and Redo, by button or by key.
import icons { Icon }
import widgets/shortcuts { Command, Listener }
import ./bench
import ./hand
import ./studio { Travel }

const commands = [
  Command { id: Travel.undo, label: "Undo", keys: "mod+z" },
  Command { id: Travel.redo, label: "Redo", keys: "mod+shift+z" },
]

var listener = Listener()

pub fn hear_key(event: KeyEvent) {
  if @listener.press(event, commands) is some(way) { travel(way) }
}

// What was done with one control is undone by itself. A cut that's under way stays one step, or
// reaching for Undo would split it.
pub fn leave_control() {
  if not bench.is_paring { studio.end_step() }
}

fn travel(way: Travel) {
  hand.let_go()
  bench.stop_paring()
  studio.travel(way)
}

pub view UndoButtons() {
  <div class="undoing">
    <button class="ghost small" disabled={not studio.history.can_undo()} on.click={travel(:undo)}>
      <Icon name={icons.undo_2}/>"Undo"
    </button>
    <button class="ghost small" disabled={not studio.history.can_redo()} on.click={travel(:redo)}>
      <Icon name={icons.redo_2}/>"Redo"
    </button>
  </div>
}
