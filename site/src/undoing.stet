// Undo and Redo, by button or by key. There's one history, in the field and out of it.
import browser
import icons { Icon }
import widgets/shortcuts { Command, Listener }
import ./bench
import ./hand
import ./history { Travel, can_travel }
import ./studio

const commands: List<Command<Travel>> = [
  Command { id: Travel.undo, label: "Undo", keys: "mod+z" },
  Command { id: Travel.redo, label: "Redo", keys: "mod+shift+z" },
]

// Cmd+Y is left to the browser.
const commands_with_ctrl = commands + [Command { id: Travel.redo, label: "Redo", keys: "mod+y" }]

var listener = Listener()
var last_reached: EventTarget? = none

pub fn hear_key(event: KeyEvent) {
  hear_press(event.handle)
  known = if event.ctrl { commands_with_ctrl } else { commands }

  // The listener would otherwise leave these keys to the field.
  if @listener.press(KeyEvent { ..event, in_text_field: false }, known) is some(way) { travel(way) }
}

// A finger can go to another control and leave the focus where it was.
pub fn hear_press(handle: EventHandle) { reach(browser.event_of(handle)?.target) }

// A mouse moves a slider before the focus gets there, so what counts is where it's going.
pub fn hear_focus_leave(handle: EventHandle) {
  reach(browser.event_of(handle)?.as<FocusEvent>()?.related_target)
}

fn reach(control: EventTarget?) {
  if control != @last_reached { history.hear(:reached_another_control(bench.is_paring)) }
  @last_reached = control
}

fn travel(way: Travel) {
  if not can_travel(way) { return }
  hand.let_go()
  bench.stop_paring()
  studio.travel(way)
}

pub view UndoButtons() {
  <div class="undoing">
    <button class="ghost small" disabled={not can_travel(:undo)} on.click={travel(:undo)}>
      <Icon name={icons.undo_2}/>"Undo"
    </button>
    <button class="ghost small" disabled={not can_travel(:redo)} on.click={travel(:redo)}>
      <Icon name={icons.redo_2}/>"Redo"
    </button>
  </div>
}
