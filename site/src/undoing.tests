import test_tabs { BrowserTab, wait }
import ./steps { open_studio, write }

with test_tabs

const field = "Write them a sentence"
const sample = "I would peel you an apple every day of my life"

fn shows_half_pared_sample(tab: BrowserTab) -> Bool {
  tab.value(field) == sample and tab.is_enabled("Pare") and tab.is_enabled("Wind it back")
}

test "keys in the field go on from where the Undo button left off" {
  tab = open_studio()
  for words in ["I love you", ""] { write(tab, words) }
  tab.click("Undo")
  expect tab.value(field) == "I love you"
  tab.press_in(field, "ctrl+z")
  expect shows_half_pared_sample(tab)
  tab.press("ctrl+shift+z")
  expect tab.value(field) == "I love you"
  tab.press("ctrl+y")
  expect tab.value(field) == ""
}

test "with nothing to undo, Ctrl+Z in the field leaves the sentence for Redo" {
  tab = open_studio()
  write(tab, "I love you")
  tab.click("Undo")
  tab.press_in(field, "ctrl+z")
  expect shows_half_pared_sample(tab)
  tab.click("Redo")
  expect tab.value(field) == "I love you"
}

test "with nothing to redo, the keys for it don't stop the knife" {
  tab = open_studio()
  tab.click("Pare")
  wait(1s)
  tab.press(each("ctrl+shift+z", "ctrl+y"))
  expect tab.is_visible("Pause")
}
