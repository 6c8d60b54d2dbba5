// Where one step of Undo ends and the next begins. undoing.tests has the ways of asking for it.
import json
import test_tabs { BrowserTab, css, wait }
import ./design { Design }
import ./globe
import ./point { Point }
import ./printing { Printing }
import ./steps {
  drawn, field, kept_design, leave_in_view, open_ornament, open_pared, open_studio, point_at, write,
}

with test_tabs

test "Undo takes back the cutouts, then the paring, then the whole sentence" {
  tab = open_pared("Hi")
  tab.click("Fill the gaps")
  filled = drawn(tab, ".landed .holes")
  tab.click("Undo")
  expect filled.size > 4 and drawn(tab, ".landed .holes").size == 4
  tab.press("ctrl+z")
  expect tab.is_enabled("Pare") and tab.value(field) == "Hi"
  tab.click("Undo")
  expect tab.value(field).starts_with("I would") and tab.is_disabled("Undo")

  for _ in 0..3 { tab.click("Redo") }
  wait(5s)
  expect drawn(tab, ".landed .holes") == filled
}

test "Undo brings back a sentence that was written over" {
  tab = open_studio()
  write(tab, "For Ada")
  tab.click("Save the picture")
  write(tab, "x")
  tab.click("Undo")
  expect tab.value(field) == "For Ada"
}

test "a slip that's corrected while typing is undone with its sentence" {
  tab = open_studio()
  write(tab, "For Ads")
  for key in ["backspace", "a"] { tab.press(key) }
  expect tab.value(field) == "For Ada"
  tab.click("Undo")
  expect tab.is_disabled("Undo")
}

test "Ctrl+Z in the field takes back a paste that was too long" {
  tab = open_studio()
  write(tab, "For Ada")
  tab.paste(field, " and".repeat(100))
  expect tab.texts(css(".count")) == ["240 of 240"]
  tab.press("ctrl+z")
  expect tab.value(field) == "For Ada"
}

test "typing is two steps if the window was left, or a key didn't fit, in between" {
  (tab, full) = (open_studio(), " ".repeat(240))
  write(tab, "")
  tab.paste(field, full)
  if each(false, true) { leave_in_view(tab) } else { tab.press("x") }
  tab.press("backspace")
  tab.click("Undo")
  expect tab.value(field) == full
}

test "Undo takes back each choice by itself, and a slide of Across at once" {
  tab = open_ornament()
  tab.type("Sheet", "Letter")
  for size in ["Life size", "My own"] { tab.type("Print size", size) }
  for across in ["61", "62", "63"] { tab.type("Across", across) }
  for (label, value) in [
    ("Across", "60"), ("Print size", "life_size"), ("Print size", "one_sheet"), ("Sheet", "a4"),
  ] {
    expect tab.value(label) != value
    tab.click("Undo")
    expect tab.value(label) == value
  }

  expect tab.is_disabled("Undo")
}

type Tweak = write_over | wipe | add_word | erase_letter | set_width | set_copies | set_swirl | mix

// Each is what a person would call one change. Only writing over and wiping stay in the field.
// Typing straight into a field that was just wiped would be part of the same change.
fn carry_out(tab: BrowserTab, tweak: Tweak, turn: Int) {
  if tweak is not (:write_over | :wipe) or tab.value(field).is_empty() { tab.focus("Print") }
  match tweak {
    :write_over => write(tab, "{turn}".repeat(3))
    :wipe => write(tab, "")
    :add_word => tab.paste(field, " and another word")
    :erase_letter => tab.press_in(field, "backspace")
    :set_width => tab.type("Width", "{70 + turn}")
    :set_copies => tab.type("Copies", "{4 + turn}")
    :set_swirl => tab.type("Swirl", "{turn}")
    :mix => tab.click("Mix the papers")
  }
}

test "Undo goes back through everything that was made, one change at a time" {
  set_time_limit(120s)
  tab = open_studio()
  for button in ["Green paper", "Wreath"] { tab.click(button) }
  var made: List<Text?> = [tab.stored(:local, "design")]
  for turn, tweak in [each(Tweak.all), each(Tweak.all)] {
    carry_out(tab, tweak, turn)
    latest = tab.stored(:local, "design")
    if latest != made[made.size - 1] { made.push(latest) }
  }

  for earlier in reverse made {
    expect tab.stored(:local, "design") == earlier
    tab.click("Undo")
  }

  expect tab.is_disabled("Undo")
}

// `share` is how far along the slider it's pressed.
fn click_slider(tab: BrowserTab, label: Str, share: F64) {
  box = tab.bounding_box(label)
  tab.point_at(label, share * box.width, box.height / 2.0)
  tab.pointer_down()
  tab.pointer_up()
}

// A finger doesn't give a slider the focus.
fn slide_by_touch(tab: BrowserTab, label: Str, share: F64) {
  box = tab.bounding_box(label)
  tab.finger_down(label, box.width / 2.0, box.height / 2.0)
  tab.finger_move(label, share * box.width, box.height / 2.0)
  tab.finger_up()
}

fn hold_apple(tab: BrowserTab) {
  point_at(tab, globe.middle)
  tab.pointer_down()
  wait(1s)
  tab.pointer_up()
}

test "clicking Width and then holding the apple are two steps" {
  tab = open_studio()
  click_slider(tab, "Width", 0.17)
  narrowed = kept_design(tab)
  hold_apple(tab)
  expect kept_design(tab).pared > narrowed.pared
  tab.click("Undo")
  expect kept_design(tab) == narrowed and tab.value("Width") != "205"
  tab.click("Undo")
  expect tab.texts(css(".width")) == ["20.5 mm"]
}

test "sliding Copies and then Swirl by touch are two steps" {
  tab = open_studio()
  tab.click("Wreath")
  slide_by_touch(tab, "Copies", 1.0)
  slide_by_touch(tab, "Swirl", 0.0)
  for dials in [["12", "0"], ["12", "48"], ["8", "48"]] {
    expect [tab.value("Copies"), tab.value("Swirl")] == dials
    if tab.is_enabled("Undo") { tab.tap("Undo") }
  }
}

test "a cut is one step with the widths that are set during it, by slider or by hand" {
  tab = open_studio()
  tab.click("Pare")
  wait(500ms)
  click_slider(tab, "Width", 0.5)
  wait(500ms)
  slide_by_touch(tab, "Width", 0.8)
  point_at(tab, globe.middle)
  tab.pointer_down()
  point_at(tab, globe.middle.minus(Point(0.0, 200.0)))

  // The hand stays on the apple after the cut is through.
  wait(15s)
  expect kept_design(tab).pared == 1.0 and kept_design(tab).guides.size > 1
  point_at(tab, globe.middle.minus(Point(0.0, 400.0)))
  tab.pointer_up()
  tab.click("Undo")
  expect kept_design(tab) == Design {} and tab.is_disabled("Undo")
}

type Means = mouse | touch | keys

// Lean changes no design, but going to it is still leaving another control.
table Control | label: Str {
  words       | field
  width       | "Width"
  knife       | "Pare"
  copies      | "Copies"
  swirl       | "Swirl"
  mix         | "Mix the papers"
  across      | "Across"
  lean        | "Lean"
}

fn push(tab: BrowserTab, target: Str, means: Means) {
  match means {
    :mouse => tab.click(target)
    :touch => tab.tap(target)
    :keys => tab.press_in(target, "space")
  }
}

fn use_knife(tab: BrowserTab, means: Means) {
  if tab.count(css(".stage.with-knife")) == 0 { tab.click("Knife") }
  match means {
    :mouse => hold_apple(tab)
    :touch => {
      tab.finger_down(css(".stage"), globe.middle.x, globe.middle.y)
      wait(1s)
      tab.finger_up()
    }
    :keys => {
      push(tab, "Pare", means)
      wait(1s)
      push(tab, "Pause", means)
    }
  }
}

// Each turn leaves a slider somewhere new.
fn use(tab: BrowserTab, control: Control, means: Means, turn: Int) {
  if control is :copies | :swirl | :mix and not tab.is_visible("Copies") { tab.click("Wreath") }
  share = 0.05 + 0.15 * F64(turn * 3 % 7)
  match (control, means) {
    (:knife, _) => use_knife(tab, means)
    (:mix, _) => push(tab, control.label, means)
    (:words, _) => {
      push(tab, control.label, means)
      tab.press(".")
    }
    (_, :mouse) => click_slider(tab, control.label, share)
    (_, :touch) => slide_by_touch(tab, control.label, share)
    (_, :keys) => tab.press_in(control.label, "left")
  }
}

// The first control is used before and after each one, itself included.
test "a step is all that was done with one control before the next, by mouse, touch or keys" {
  set_time_limit(120s)
  (first, means) = (each(Control.all), each(Means.all))
  start = Design { message: "Hi", pared: 0.0, printing: Printing { size: :my_own } }
  tab = open_studio()
  tab.store(:local, "design", json.encode(start))

  // The knife can't cut until the sample's peel is back on the apple.
  wait(2s)

  var befores = List<Design>(), stepping: Control? = none
  for turn, control in Control.all.flat_map(other => [first, other]) {
    // Each cut is a step of its own.
    if stepping != some(control) or control == :knife { stepping = none }
    before = kept_design(tab)
    use(tab, control, means, turn)
    if stepping is none and kept_design(tab) != before {
      befores.push(before)
      stepping = control
    }
  }

  expect befores.size >= 7
  for before in reverse befores {
    tab.click("Undo")
    expect kept_design(tab) == before
  }

  expect tab.is_disabled("Undo")
}
