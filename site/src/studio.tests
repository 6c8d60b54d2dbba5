import test_tabs { BrowserTab, css, open_blank_tab, role, wait }
import ./samples { sample }
import ./steps { drawn, field, open_pared, open_studio }

with test_tabs

test "the peel is just as it was left after a reload" {
  tab = open_studio()
  steps.write(tab, "For Ada")
  tab.click("Pare")
  wait(6s)
  tab.type("Width", "120")
  wait(2s)
  for button in ["Pause", "Pip", "Fill the gaps"] { tab.click(button) }
  before = (drawn(tab, ".landed .paper"), drawn(tab, ".plan .holes"))
  tab.reload()
  expect (drawn(tab, ".landed .paper"), drawn(tab, ".plan .holes")) == before
  expect tab.value(field) == "For Ada" and tab.value("Width") == "120"
}

test "a saved design that's damaged gives way to the sample" {
  tab = open_blank_tab()
  tab.store(:local, "design", each("[", `{"pared": 7}`, `{"guides": [{"depth": 0, "width": 0}]}`))
  tab.visit("/")
  expect tab.value(field) == sample
}

test "Undo takes back the cutouts, then the paring, then the whole sentence" {
  tab = open_pared("Hi")
  tab.click("Fill the gaps")
  filled = drawn(tab, ".landed .holes")
  tab.click("Undo")
  expect filled.size > 4 and drawn(tab, ".landed .holes").size == 4
  tab.press("ctrl+z")
  expect tab.is_enabled("Pare") and tab.value(field) == "Hi"
  tab.click("Undo")
  expect tab.value(field).starts_with("I would") and tab.is_disabled("Undo")

  for _ in 0..3 { tab.click("Redo") }
  wait(5s)
  expect drawn(tab, ".landed .holes") == filled
}

test "after Undo, an apple that was turned by hand faces the knife again" {
  tab = open_studio()
  before = drawn(tab, ".uncut .holes")
  tab.click("Pare")
  wait(10s)
  for _ in 0..8 { tab.press_in(css(".stage"), "left") }
  wait(1s)
  tab.click("Undo")
  wait(5s)
  expect drawn(tab, ".uncut .holes") == before
}

test "Undo stops the knife" {
  tab = open_studio()
  before = drawn(tab, ".landed .paper")
  tab.click("Pare")
  wait(1s)
  tab.focus("Undo")
  wait(1s)
  tab.click("Undo")
  wait(3s)
  expect drawn(tab, ".landed .paper") == before
}

test "one tab can write while another pares, and neither's work is lost" {
  (first, second) = (open_studio(), open_studio())
  first.click("Pare")
  wait(1s)
  steps.write(second, "Hi")
  wait(12s)
  for tab in [first, second] {
    expect tab.value(field) == "Hi" and drawn(tab, ".landed .holes").size == 4
    expect tab.is_disabled("Pare")
  }

  expect second.is_disabled("Undo")
}

test "Undo brings back a sentence that was written over" {
  tab = open_studio()
  steps.write(tab, "For Ada")
  tab.click("Save the picture")
  steps.write(tab, "x")
  tab.click("Undo")
  expect tab.value(field) == "For Ada"
}

test "a slip that's corrected while typing is undone with its sentence" {
  tab = open_studio()
  steps.write(tab, "For Ads")
  for key in ["backspace", "a"] { tab.press(key) }
  expect tab.value(field) == "For Ada"
  tab.click("Undo")
  expect tab.is_disabled("Undo")
}

type Deed = write_over | wipe | add_word | erase_letter | set_width | set_copies | set_swirl | mix

// Each is what a person would call one change. Only writing over and wiping stay in the field.
// Typing straight into a field that was just wiped would be part of the same change.
fn carry_out(tab: BrowserTab, deed: Deed, turn: Int) {
  if deed is not (:write_over | :wipe) or tab.value(field).is_empty() { tab.focus("Print") }
  match deed {
    :write_over => steps.write(tab, "{turn}".repeat(3))
    :wipe => steps.write(tab, "")
    :add_word => tab.paste(field, " and another word")
    :erase_letter => tab.press_in(field, "backspace")
    :set_width => tab.type("Width", "{70 + turn}")
    :set_copies => tab.type("Copies", "{4 + turn}")
    :set_swirl => tab.type("Swirl", "{turn}")
    :mix => tab.click("Mix the papers")
  }
}

test "Undo goes back through everything that was made, one change at a time" {
  set_time_limit(120s)
  tab = open_studio()
  for button in ["Green paper", "Wreath"] { tab.click(button) }
  var made: List<Text?> = [tab.stored(:local, "design")]
  for turn, deed in [each(Deed.all), each(Deed.all)] {
    carry_out(tab, deed, turn)
    latest = tab.stored(:local, "design")
    if latest != made[made.size - 1] { made.push(latest) }
  }

  for earlier in reverse made {
    expect tab.stored(:local, "design") == earlier
    tab.click("Undo")
  }

  expect tab.is_disabled("Undo")
}

// Hiding a tab is how a test takes the focus from its window. Once it's shown, it has frames again.
fn leave_in_view(tab: BrowserTab) {
  tab.hide()
  tab.show()
}

test "a window that was left paring doesn't save over what's typed in another" {
  tab = open_studio()
  tab.click("Pare")
  leave_in_view(tab)
  tab.store(:local, "design", `{"message": "For Ada"}`, is_heard: false)
  wait(1s)
  expect open_studio().value(field) == "For Ada"
}

// Browsers have no lock on their storage, so only the window that's in use may write to it.
test "a window that's been left saves nothing, whatever it was doing" {
  tab = open_studio()
  buttons = ["Pare", "Wind it back", "Pare afresh", "Fill the gaps", "Undo"]
  for button in [each(buttons), each(buttons)] {
    if tab.is_visible(role(:button, button)) and tab.is_enabled(button) { tab.click(button) }
  }

  leave_in_view(tab)
  tab.store(:local, "design", none, is_heard: false)
  wait(6s)
  expect tab.stored(:local, "design") is none
}

test "typing is two steps if the window was left, or a key didn't fit, in between" {
  (tab, full) = (open_studio(), " ".repeat(240))
  steps.write(tab, "")
  tab.paste(field, full)
  if each(false, true) { leave_in_view(tab) } else { tab.press("x") }
  tab.press("backspace")
  tab.click("Undo")
  expect tab.value(field) == full
}
