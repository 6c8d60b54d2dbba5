// What the line under the picture says, and for how long.
import test_tabs { BrowserTab, css, wait }
import ./steps { is_on, kept_design, line, open_ornament, open_studio, save, write }

with test_tabs

const no_gap = "There’s no gap left that’s large enough."
const no_more = "One peel holds 200 cutouts. Mend some to cut more."

// Returns how many cutouts there then are.
fn fill(tab: BrowserTab) -> Size {
  tab.click("Fill the gaps")
  kept_design(tab).cutouts.size
}

test "with no gap left, the Ornament and Wreath tabs say so until Undo" {
  (tab, picture) = (open_studio(), each("Ornament", "Wreath"))
  tab.click(picture)
  usual = line(tab)
  expect fill(tab) == 26 and line(tab) == usual
  expect fill(tab) == 26 and line(tab) == no_gap and is_on(tab, picture)
  tab.click("Undo")
  expect kept_design(tab).cutouts.is_empty() and line(tab) == usual
}

test "at 200 cutouts the Ornament tab says so, and the Wreath tab then has its usual line" {
  set_time_limit(120s)
  tab = open_ornament()
  write(tab, "Hi")
  tab.type("Width", "70")
  for count in [48, 98, 198, 200] { expect fill(tab) == count }
  expect line(tab) == no_more and is_on(tab, "Ornament")
  tab.click("Wreath")
  expect line(tab) == "The copies overlap, so cut round the whole wreath, and not round each peel."
}

const pictures: List<Text> = ["Apple", "Ornament", "Wreath"]

test "on any tab, each press either adds cutouts or says why not, even while the knife runs" {
  set_time_limit(120s)
  (tab, picture) = (open_studio(), each(pictures))
  if each(false, true) { tab.click("Pare") }
  tab.click(picture)
  for _ in 0..3 {
    before = kept_design(tab).cutouts.size
    has_added = fill(tab) > before
    wait(500ms)
    expect has_added != (tab.texts(css("#hint[role=status]")) == [no_gap]) and is_on(tab, picture)
  }
}

// Gives the line as it was before the refusal.
fn fill_until_refused(tab: BrowserTab) -> Text {
  _ = fill(tab)
  usual = line(tab)
  _ = fill(tab)
  expect line(tab) == no_gap
  usual
}

type Change = words | width | paper | sheet | undo_and_redo | tab_and_back | in_another_window

test "on any tab, any change of the design or the tab brings back the usual line" {
  (tab, at) = (open_studio(), each(0..3))
  tab.click(pictures[at])
  usual = fill_until_refused(tab)
  match each(Change.all) {
    :words => write(tab, "Hi")
    :width => tab.type("Width", "200")
    :paper => tab.click("Green paper")
    :sheet => tab.type("Sheet", "Letter")
    :undo_and_redo => for button in ["Undo", "Redo"] { tab.click(button) }
    :tab_and_back => for next in [at + 1, at] { tab.click(pictures[next % 3]) }
    :in_another_window => tab.store(:local, "design", `{"message": "Hi"}`)
  }

  expect line(tab) == usual
}

test "under a picture to keep, a remark stays, but is never saved or printed" {
  tab = open_studio()
  tab.click(each("Ornament", "Wreath"))
  _ = fill_until_refused(tab)
  wait(1m)
  file = save(tab)
  expect line(tab) == no_gap and not file.contains("no gap")
  tab.set_printing(true)
  expect tab.is_visible(css(".keepsake")) and not tab.is_visible(no_gap)
}

test "the usual line says how to use the tool that's in hand" {
  tab = open_studio()
  expect line(tab)
    == "Press and hold the apple to pare it. Slide up for a thinner cut, and down for a wider one."
  tab.click("Wind it back")
  expect line(tab) == "Drag the apple to turn it. Point at any mark to find its matching place."
  tab.click("Pip")
  expect line(tab)
    == "Press the peel or the apple to cut a pip there, or use the arrow keys and Enter. Hold Shift for finer steps."
}

test "on the Apple tab, a remark is still there after 4 s, and is gone after 6 s" {
  tab = open_studio()
  write(tab, "O")
  tab.click("Mend")
  for key in ["up", "enter"] { tab.press_in(css(".stage"), key) }
  expect line(tab) == "To mend a letter, change your sentence."
  wait(4s)
  expect line(tab) == "To mend a letter, change your sentence."
  wait(2s)
  expect line(tab)
    == "Press a cutout to close it up again, or use the arrow keys and Enter. Hold Shift for finer steps."
}

test "moving Lean ends a remark and stays on the Wreath tab, but Pip goes to the apple" {
  tab = open_studio()
  tab.click("Wreath")
  _ = fill_until_refused(tab)
  tab.type("Lean", "30")
  expect is_on(tab, "Wreath")
  expect line(tab) == "The copies overlap, so cut round the whole wreath, and not round each peel."
  tab.click("Pip")
  expect is_on(tab, "Apple")
}

test "once the tool is used, its preview stays only while the line says why it refused" {
  tab = open_studio()
  write(tab, "O")
  tab.click("Leaf")
  for key in ["up", "enter"] { tab.press_in(css(".stage"), key) }
  wait(4s)
  expect tab.count(css(".preview.refused")) == 1
  wait(2s)
  expect tab.count(css(".preview")) == 0

  for _ in 0..4 { tab.press("right") }
  expect tab.count(css(".preview")) == 1
  tab.press("enter")
  expect kept_design(tab).cutouts.size == 1 and tab.count(css(".preview")) == 0
}
