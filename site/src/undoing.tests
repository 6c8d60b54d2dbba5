// Asking for Undo and Redo, by button or by key. history.tests has where their steps end.
import random
import test_tabs { BrowserTab, css, wait }
import ./design { Design }
import ./samples { sample }
import ./steps { drawn, field, kept_design, open_ornament, open_studio, write }

with test_tabs

fn shows_half_pared_sample(tab: BrowserTab) -> Bool {
  tab.value(field) == sample and tab.is_enabled("Pare") and tab.is_enabled("Wind it back")
}

test "keys in the field go on from where the Undo button left off" {
  tab = open_studio()
  for words in ["I love you", ""] { write(tab, words) }
  tab.click("Undo")
  expect tab.value(field) == "I love you"
  tab.press_in(field, "ctrl+z")
  expect shows_half_pared_sample(tab)
  tab.press("ctrl+shift+z")
  expect tab.value(field) == "I love you"
  tab.press("ctrl+y")
  expect tab.value(field) == ""
}

test "with nothing to undo, Ctrl+Z in the field leaves the sentence for Redo" {
  tab = open_studio()
  write(tab, "I love you")
  tab.click("Undo")
  tab.press_in(field, "ctrl+z")
  expect shows_half_pared_sample(tab)
  tab.click("Redo")
  expect tab.value(field) == "I love you"
}

test "with nothing to redo, the keys for it don't stop the knife" {
  tab = open_studio()
  tab.click("Pare")
  wait(1s)
  tab.press(each("ctrl+shift+z", "ctrl+y"))
  expect tab.is_visible("Pause")
}

test "Undo stops the knife" {
  tab = open_studio()
  before = drawn(tab, ".landed .paper")
  tab.click("Pare")
  wait(1s)
  tab.focus("Undo")
  wait(1s)
  tab.click("Undo")
  wait(3s)
  expect drawn(tab, ".landed .paper") == before
}

test "after Undo, an apple that was turned by hand faces the knife again" {
  tab = open_studio()
  before = drawn(tab, ".uncut .holes")
  tab.click("Pare")
  wait(10s)
  for _ in 0..8 { tab.press_in(css(".stage"), "left") }
  wait(1s)
  tab.click("Undo")
  wait(5s)
  expect drawn(tab, ".uncut .holes") == before
}

test "Ctrl+Z takes back a choice that still has the focus" {
  tab = open_ornament()
  tab.type("Sheet", "Letter")
  tab.press_in("Sheet", "ctrl+z")
  expect tab.value("Sheet") == "a4"
}

table Asking   | way: Travel | keys: Str? {
  undo_button  | :undo       | none
  redo_button  | :redo       | none
  ctrl_z       | :undo       | "ctrl+z"
  ctrl_shift_z | :redo       | "ctrl+shift+z"
  ctrl_y       | :redo       | "ctrl+y"
  cmd_z        | :undo       | "meta+z"
  cmd_shift_z  | :redo       | "meta+shift+z"
}

type Change = write_over | wipe | add_letter | overfill | set_width
type Focus = in_field | on_slider | on_menu | on_apple
type Deed = change(Change) | ask(Asking, Focus)

fn make(tab: BrowserTab, change: Change, turn: Int) {
  tab.focus("Print")
  match change {
    :write_over => write(tab, "{turn}")
    :wipe => write(tab, "")
    :add_letter => tab.press_in(field, "x")
    :overfill => tab.paste(field, " ".repeat(241))
    :set_width => tab.type("Width", "{200 - turn}")
  }
}

fn ask(tab: BrowserTab, asking: Asking, focus: Focus) {
  button = if asking.way == :undo { "Undo" } else { "Redo" }
  keys = asking.keys else return if tab.is_enabled(button) { tab.click(button) }
  match focus {
    :in_field => tab.press_in(field, keys)
    :on_slider => tab.press_in("Width", keys)
    :on_menu => tab.press_in("Sheet", keys)
    :on_apple => tab.press_in(css(".stage"), keys)
  }
}

// The model is a list of the designs that were made, and a place in it.
fn expect_one_history(deeds: [Deed]) {
  tab = open_studio()
  var made: List<Design> = [Design {}], at = 0
  for turn, deed in deeds {
    match deed {
      :change(change) => {
        make(tab, change, turn)
        if kept_design(tab) != made[at] {
          made = made[..=at] + [kept_design(tab)]
          at += 1
        }
      }
      :ask(asking, focus) => {
        ask(tab, asking, focus)
        at = if asking.way == :undo { max(at - 1, 0) } else { min(at + 1, made.size - 1) }
      }
    }

    expect kept_design(tab) == made[at] and tab.value(field) == made[at].message
    expect tab.is_enabled("Undo") == (at > 0) and tab.is_enabled("Redo") == (at < made.size - 1)
  }
}

test "each way of asking goes one step, wherever the focus is, and stops at the end" {
  set_time_limit(120s)
  asked = Deed.ask(each(Asking.all), each(Focus.all))
  back = Deed.ask(:undo_button, :in_field)
  expect_one_history([:change(:write_over), :change(:add_letter), back, asked, asked])
}

// Each run opens a page in Chromium, so a few long ones cost less than many short ones.
test "however changes, Undo and Redo are mixed, there's one history" {
  set_time_limit(120s)
  var rng = random.new(each(0..12)), deeds = List<Deed>()
  for _ in 0..30 {
    if rng.below(3) == 0 {
      deeds.push(:change(Change.all[rng.below(Change.all.size)]))
    } else {
      deeds.push(:ask(Asking.all[rng.below(Asking.all.size)], Focus.all[rng.below(Focus.all.size)]))
    }
  }

  expect_one_history(deeds)
}

test "Undo goes back 200 steps and no further, and Cmd+Y isn't Redo" {
  set_time_limit(120s)
  tab = open_studio()
  for turn in 0..201 {
    tab.click(if turn % 2 == 0 { "Green paper" } else { "Damson paper" })
  }

  for _ in 0..200 {
    expect tab.is_enabled("Undo")
    tab.click("Undo")
  }

  expect tab.is_disabled("Undo") and kept_design(tab) == Design { variety: :green }
  tab.press("meta+y")
  expect tab.is_disabled("Undo") and kept_design(tab) == Design { variety: :green }
}
