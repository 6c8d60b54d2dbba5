import test_tabs { open_blank_tab, role, wait }
import ./samples { sample }
import ./steps { drawn, field, leave_in_view, open_studio }

with test_tabs

test "the peel is just as it was left after a reload" {
  tab = open_studio()
  steps.write(tab, "For Ada")
  tab.click("Pare")
  wait(6s)
  tab.type("Width", "120")
  wait(2s)
  for button in ["Pause", "Pip", "Fill the gaps"] { tab.click(button) }
  before = (drawn(tab, ".landed .paper"), drawn(tab, ".plan .holes"))
  tab.reload()
  expect (drawn(tab, ".landed .paper"), drawn(tab, ".plan .holes")) == before
  expect tab.value(field) == "For Ada" and tab.value("Width") == "120"
}

test "a saved design that's damaged gives way to the sample" {
  tab = open_blank_tab()
  tab.store(:local, "design", each("[", `{"pared": 7}`, `{"guides": [{"depth": 0, "width": 0}]}`))
  tab.visit("/")
  expect tab.value(field) == sample
}

test "one tab can write while another pares, and neither's work is lost" {
  (first, second) = (open_studio(), open_studio())
  first.click("Pare")
  wait(1s)
  steps.write(second, "Hi")
  wait(12s)
  for tab in [first, second] {
    expect tab.value(field) == "Hi" and drawn(tab, ".landed .holes").size == 4
    expect tab.is_disabled("Pare")
  }

  expect second.is_disabled("Undo")
}

test "a window that was left paring doesn't save over what's typed in another" {
  tab = open_studio()
  tab.click("Pare")
  leave_in_view(tab)
  tab.store(:local, "design", `{"message": "For Ada"}`, is_heard: false)
  wait(1s)
  expect open_studio().value(field) == "For Ada"
}

// Browsers have no lock on their storage, so only the window that's in use may write to it.
test "a window that's been left saves nothing, whatever it was doing" {
  tab = open_studio()
  buttons = ["Pare", "Wind it back", "Pare afresh", "Fill the gaps", "Undo"]
  for button in [each(buttons), each(buttons)] {
    if tab.is_visible(role(:button, button)) and tab.is_enabled(button) { tab.click(button) }
  }

  leave_in_view(tab)
  tab.store(:local, "design", none, is_heard: false)
  wait(6s)
  expect tab.stored(:local, "design") is none
}
