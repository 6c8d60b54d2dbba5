import json
import test_tabs { BrowserTab, css, open_tab, wait }
import ./design { Design }
import ./geometry { area_of, encloses }
import ./globe
import ./peel { Cutout }
import ./point { Point, bounds }
import ./ribbon { Place }
import ./samples { guides_for }
import ./steps {
  drawn, field, kept_design, open_pared, open_studio, point_at, press_at, save, write,
}
import ./wreath { Wreath }

with test_tabs

test "a pip is cut where the peel is pressed, but not twice, and can be mended" {
  tab = open_pared("")
  middle = bounds(drawn(tab, ".landed .paper")[0]).middle()
  tab.click("Pip")
  press_at(tab, middle)
  wait(1s)
  expect encloses(drawn(tab, ".landed .holes")[0], middle) and drawn(tab, ".bare .holes").size == 1

  press_at(tab, middle)
  expect tab.is_visible("Not there: so near another cutout, the peel could part.")
  expect drawn(tab, ".landed .holes").size == 1

  tab.click("Mend")
  press_at(tab, middle)
  expect drawn(tab, ".landed .holes").is_empty()
}

test "a heart that's cut in the whole apple comes off with the peel" {
  tab = open_studio()
  write(tab, "")
  wait(3s)
  tab.click("Heart")
  tab.press_in(css(".stage"), "right")
  wait(2s)
  press_at(tab, globe.middle.plus(Point(0.0, 150.0)))
  expect encloses(drawn(tab, ".uncut .holes")[0], globe.middle.plus(Point(0.0, 150.0)))
  tab.type("Width", "180")
  tab.click("Pare")
  wait(20s)
  expect drawn(tab, ".landed .holes").size == 1
}

test "turning the apple, or an interrupted touch, cuts nothing" {
  tab = open_pared("")
  middle = bounds(drawn(tab, ".landed .paper")[0]).middle()
  tab.click("Pip")
  point_at(tab, globe.middle)
  tab.pointer_down()
  point_at(tab, middle)
  tab.pointer_up()
  tab.finger_down(css(".stage"), middle.x, middle.y)
  tab.cancel_touch()
  expect drawn(tab, ".landed .holes").is_empty()
  tab.finger_down(css(".stage"), middle.x, middle.y)
  tab.finger_up()
  expect drawn(tab, ".landed .holes").size == 1
}

test "the knife refuses a cut through a letter or an edge, and says why for a while" {
  tab = open_pared("O")
  tab.click("Leaf")
  tab.focus(css(".stage"))
  for key in ["up", "enter"] { tab.press(key) }
  expect tab.is_visible("Not there: so near the “O”, the peel could part.")
  for key in ["right", "right", "right", "up", "up", "up", "enter"] { tab.press(key) }
  expect tab.is_visible("Not there: so near the edge, the peel could part.")
  expect drawn(tab, ".landed .holes").size == 2
  wait(6s)
  expect not tab.has_text(css("#hint"), "Not there")

  for key in ["down", "down", "down", "enter"] { tab.press(key) }
  expect drawn(tab, ".landed .holes").size == 4
}

test "Size and Lean shape the next cutout" {
  tab = open_pared("")
  tab.click("Pip")
  tab.type("Lean", "0")
  for key in ["left", "enter"] { tab.press_in(css(".stage"), key) }
  tab.type("Size", "130")
  tab.type("Lean", "90")
  for key in ["right", "enter"] { tab.press_in(css(".stage"), key) }
  [upright, lying] = drawn(tab, ".landed .holes") else panic("there should be two pips")
  expect (area_of(lying) / area_of(upright)).is_near(1.69, 0.05)
  expect bounds(upright).extent().x < bounds(upright).extent().y
  expect bounds(lying).extent().x > bounds(lying).extent().y
}

test "the sliders reach from end to end of what a design may hold" {
  tab = open_studio()
  tab.click("Wreath")
  ranges = [
    ("Copies", "4", "12"), ("Swirl", "0", "60"), ("Size", "70", "130"), ("Lean", "-180", "180"),
  ]
  for (label, least, most) in ranges {
    expect tab.attribute(label, "min") == some(least) and tab.attribute(label, "max") == some(most)
  }
}

test "a cutout gives way to new words, and comes back when there's room" {
  tab = open_pared("")
  tab.click("Pip")
  for key in ["left", "enter"] { tab.press_in(css(".stage"), key) }
  write(tab, "S".repeat(60))
  expect tab.texts(css(".decorating .notes p")) == ["Set aside until there’s room again: 1 cutout."]
  expect drawn(tab, ".landed .holes").size == 60
  write(tab, "SSS")
  expect drawn(tab, ".landed .holes").size == 4 and tab.count(css(".decorating .notes p")) == 0
}

test "filling the gaps over and over stops at the limit" {
  tab = open_studio()
  write(tab, "")
  tab.type("Width", "100")
  tab.click("Pip")
  for _ in 0..4 { tab.click("Fill the gaps") }
  expect tab.is_visible("One peel holds 200 cutouts. Mend some to cut more.")
  expect drawn(tab, ".plan .holes").size == 200
}

test "Mend closes the cutout that's pressed, and no other" {
  tab = open_pared("")
  tab.click("Pip")
  for key in ["left", "enter"] { tab.press_in(css(".stage"), key) }
  first = drawn(tab, ".landed .holes")
  for key in ["right", "right", "enter"] { tab.press(key) }
  tab.click("Mend")
  for key in ["right", "enter"] { tab.press_in(css(".stage"), key) }
  expect first.size == 1 and drawn(tab, ".landed .holes") == first
  tab.press("enter")
  expect tab.is_visible("There’s no cutout there to mend.")
}

test "the preview shows just what will be cut, or that it will be refused" {
  tab = open_pared("OMO")
  tab.click("Pip")
  tab.press_in(css(".stage"), "up")
  expect tab.count(css(".preview.refused")) == 1
  tab.press("enter")
  expect tab.is_visible("Not there: so near the “M”, the peel could part.")

  for _ in 0..6 { tab.press("right") }
  shown = drawn(tab, ".preview:not(.refused) path:first-child")
  tab.press("enter")
  expect drawn(tab, ".landed .holes").last() == shown.first()
}

test "Mend closes a cutout that words have moved, and the next doesn't slide into its place" {
  tab = open_pared("")
  tab.click("Pip")
  for key in ["right", "enter", "right", "enter"] { tab.press_in(css(".stage"), key) }
  write(tab, "W")
  before = drawn(tab, ".landed .holes")
  tab.click("Mend")
  for key in ["right", "right", "enter"] { tab.press_in(css(".stage"), key) }
  expect drawn(tab, ".landed .holes") == before[..4] + before[5..]
}

test "Mend says so when a cutout that was set aside takes the room" {
  (tab, words) = (open_studio(), "{"S".repeat(20)} {"S".repeat(20)}")

  // The hearts are cut on a blank peel of the same width, so that the one gap falls on them.
  write(tab, words)
  width = tab.value("Width")
  write(tab, "")
  tab.type("Width", width)
  tab.click("Heart")
  for key in ["up", "enter", "right", "right", "enter"] { tab.press_in(css(".stage"), key) }
  write(tab, words)
  tab.click("Mend")
  for key in ["up", "enter"] { tab.press_in(css(".stage"), key) }
  expect tab.is_visible("That’s mended, and made room for a cutout that was set aside.")
  expect drawn(tab, ".plan .holes").size == 41
  tab.press("enter")
  expect drawn(tab, ".plan .holes").size == 40 and not tab.has_text(css("#hint"), "made room")
}

const notice = css(".decorating .notes p")

fn write_longest(tab: BrowserTab) {
  write(tab, "")
  tab.paste(field, "W".repeat(240))
}

fn open_with_leaves_set_aside() -> BrowserTab {
  tab = open_studio()
  write(tab, "Hi")
  for button in ["Leaf", "Fill the gaps"] { tab.click(button) }
  write_longest(tab)
  expect tab.texts(notice) == ["Set aside until there’s room again: 23 cutouts."]
  tab
}

test "discarding the cutouts that are set aside leaves the picture, and is one step of Undo" {
  tab = open_with_leaves_set_aside()
  before = save(tab)
  tab.click("Discard them")
  expect tab.count(notice) == 0 and not tab.is_visible("Discard them")
  expect tab.is_focused(css(".decorating")) and save(tab) == before
  tab.click("Undo")
  expect tab.texts(notice) == ["Set aside until there’s room again: 23 cutouts."]
}

// A W is four holes, and so is HI.
test "discarded cutouts don't return with the old words" {
  tab = open_with_leaves_set_aside()
  leaf_holes = drawn(tab, ".plan .holes").size - 4 * 240
  tab.click("Discard them")
  write(tab, "Hi")
  expect leaf_holes > 0 and drawn(tab, ".plan .holes").size == 4 + leaf_holes
}

test "discarded cutouts no longer count toward the limit" {
  tab = open_studio()
  write(tab, "")
  tab.type("Width", "70")
  tab.click("Pip")
  for _ in 0..4 { tab.click("Fill the gaps") }
  write_longest(tab)
  tab.click("Discard them")
  shown = drawn(tab, ".plan .holes").size
  tab.click("Fill the gaps")
  expect drawn(tab, ".plan .holes").size > shown
}

test "clearing removes every cutout, shown or set aside, for good" {
  bare = open_tab("/", browser: "another")
  write_longest(bare)
  expect bare.is_disabled("Clear all cutouts")

  tab = open_with_leaves_set_aside()
  tab.click("Clear all cutouts")
  expect save(tab) == save(bare)
  expect tab.count(notice) == 0 and tab.is_disabled("Clear all cutouts")
  write(tab, "Hi")
  expect drawn(tab, ".keepsake .holes").size == 4
}

test "discarding and clearing change only the cutouts, and each is undone by itself" {
  covered = Cutout { punch: Punch { motif: :leaf }, place: Place { round: 2.0, down: 1.5 } }
  design = Design {
    message: "W".repeat(100),
    variety: :green,
    guides: guides_for([250, 120]),
    pared: 0.7,
    cutouts: [covered],
    wreath: Wreath { copies: 5 },
  }

  tab = open_studio()
  tab.store(:local, "design", json.encode(design))
  tab.click(each("Discard them", "Clear all cutouts"))
  expect kept_design(tab) == Design { ..design, cutouts: [] }
  tab.press("ctrl+z")
  expect kept_design(tab) == design and tab.is_disabled("Undo")
}
