// What the line under the picture says of Fill the gaps.
import test_tabs { BrowserTab, css, role }
import ./steps { kept_design, open_ornament, open_studio, write }

with test_tabs

const no_gap = "There’s no gap left that’s large enough."
const no_more = "One peel holds 200 cutouts. Mend some to cut more."

fn line(tab: BrowserTab) -> Text { tab.texts(css("#hint")).join("") }

fn is_on(tab: BrowserTab, picture: Str) -> Bool {
  tab.attribute(role(:tab, picture), "aria-selected") == some("true")
}

// Returns how many cutouts there then are.
fn fill(tab: BrowserTab) -> Size {
  tab.click("Fill the gaps")
  kept_design(tab).cutouts.size
}

test "with no gap left, the Ornament and Wreath tabs say so until Undo" {
  (tab, picture) = (open_studio(), each("Ornament", "Wreath"))
  tab.click(picture)
  usual = line(tab)
  expect fill(tab) == 26 and line(tab) == usual
  expect fill(tab) == 26 and line(tab) == no_gap and is_on(tab, picture)
  tab.click("Undo")
  expect kept_design(tab).cutouts.is_empty() and line(tab) == usual
}

test "at 200 cutouts the Ornament tab says so, and the Wreath tab then has its usual line" {
  set_time_limit(120s)
  tab = open_ornament()
  write(tab, "Hi")
  tab.type("Width", "70")
  for count in [48, 98, 198, 200] { expect fill(tab) == count }
  expect line(tab) == no_more and is_on(tab, "Ornament")
  tab.click("Wreath")
  expect line(tab) == "The copies overlap, so cut round the whole wreath, and not round each peel."
}
