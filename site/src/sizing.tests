import test_tabs { BrowserTab, css, open_blank_tab, wait }
import ./geometry { distance_to_edge, least_paper }
import ./painting { Paper, numbers_in, paths_in }
import ./point { Bounds, Point, bounds }
import ./samples { grandma }
import ./steps {
  choose_own_size, field, open_ornament, open_studio, outcome, outline_only, save, saved_paper,
  write,
}

with test_tabs

const too_fine = "The holes are too fine to snip by hand."
const fell_short = "This size fell short, since nothing is over 150 cm across."

fn cautions(tab: BrowserTab) -> List<Text> {
  _ = outcome(tab)
  tab.texts(css(".outcome .caution"))
}

fn said_tie(tab: BrowserTab) -> F64 {
  expect outcome(tab)[1].starts_with("Its thinnest tie is ") and outcome(tab)[1].ends_with(" mm.")
  numbers_in(outcome(tab)[1])[0]
}

// Of a wreath, this takes the top copy.
fn tie_in(paper: Paper) -> F64 {
  last = paper.layers.size - 1
  least_paper(paper.layers[last - 1].outlines[0], paper.layers[last].outlines)
}

fn picture_in(paper: Paper) -> Bounds {
  bounds(paper.layers.flat_map(layer => layer.outlines.flat_map(cut => cut)))
}

test "the sample is on one sheet of A4, where it's too fine to snip, and can go on Letter" {
  tab = open_ornament()
  expect tab.value("Sheet") == "a4" and tab.value("Print size") == "one_sheet"
  expect outcome(tab)[0] == "The ornament is 26.7 by 17.7 cm, on one sheet."
  expect 0.37 <= said_tie(tab) <= 0.41 and cautions(tab) == [too_fine]

  tab.type("Sheet", "Letter")
  paper = saved_paper(tab)
  expect paper.width == 279.4 and paper.height == 215.9
  expect picture_in(paper).extent().x.is_near(249.4, 0.001)
}

test "the sample at 60 cm takes five sheets, and the choices outlast a reload" {
  tab = open_ornament()
  tab.type("Print size", "My own")
  expect tab.value("Across") == "60"
  expect outcome(tab)[0]
    == "The ornament is 60.0 by 39.7 cm, on 5 sheets out of 3 rows and 3 columns."
  expect 0.83 <= said_tie(tab) <= 0.92 and cautions(tab).is_empty()
  expect saved_paper(tab).width == 630.0

  tab.type("Sheet", "Letter")
  tab.type("Across", "77")
  tab.reload()
  expect ["Sheet", "Print size", "Across"].map(label => tab.value(label))
    == ["letter", "my_own", "77"]
}

test "the sample takes the fewest rows and columns of either sheet" {
  (sheet, across, ending) = each(
    ("A4", 52, "out of 2 rows and 2 columns."),
    ("Letter", 52, "out of 2 rows and 3 columns."),
    ("A4", 53, " and 3 columns."),
    ("A4", 27, "on 2 sheets out of 1 row and 2 columns."),
    ("A4", 20, "20.0 by 13.2 cm, on one sheet."),
  )

  tab = open_ornament()
  tab.type("Sheet", sheet)
  choose_own_size(tab, across)
  expect outcome(tab)[0].ends_with(ending)
}

test "at life size, a ribbon that's pared 7 mm wide is saved 7 mm wide" {
  tab = open_ornament()
  write(tab, "I love you")
  tab.type("Width", "70")
  tab.type("Print size", "Life size")
  paper = saved_paper(tab)
  expect (2.0 * distance_to_edge(paper.layers[0].outlines[0], picture_in(paper).middle())).is_near(
    7.0,
    0.14,
  )
  expect outcome(tab)[0].ends_with("on 5 sheets out of 3 rows and 3 columns.")

  tab.click("Undo")
  expect tab.value("Print size") == "one_sheet" and tab.texts(css(".width")) == ["7.0 mm"]
}

test "a wreath that would be over 150 cm at life size falls short" {
  tab = open_studio()
  write(tab, "")
  for (label, value) in [("Width", "70"), ("Print size", "Life size")] { tab.type(label, value) }
  tab.click("Wreath")
  for (label, value) in [("Copies", "12"), ("Swirl", "0")] { tab.type(label, value) }
  expect cautions(tab).is_empty()
  tab.type("Swirl", "60")
  expect outcome(tab)[0].starts_with("The wreath is 150.0 by 150.0 cm")
    and cautions(tab) == [fell_short]
}

test "Easy to snip follows the words, and with none it's one sheet" {
  set_time_limit(120s)
  tab = open_ornament()
  tab.type("Print size", "Easy to snip")
  write(tab, grandma)
  paper = saved_paper(tab)
  expect 1010.0 <= paper.width <= 1130.0
    and numbers_in(outcome(tab)[0])[0] * 10.0 + 30.0 == paper.width
  expect 0.8 <= said_tie(tab) <= tie_in(paper) and cautions(tab).is_empty()

  write(tab, "")
  expect outcome(tab) == ["The ornament is 26.7 by 17.6 cm, on one sheet."]
  expect saved_paper(tab).width == 297.0
}

test "Easy to snip falls short of 240 W's, and still saves" {
  set_time_limit(120s)
  tab = open_ornament()
  tab.type("Print size", "Easy to snip")
  write(tab, "W".repeat(240))
  expect outcome(tab)[0]
    == "The ornament is 150.0 by 99.9 cm, on 20 sheets out of 6 rows and 6 columns."
  expect 0.61 <= said_tie(tab) <= 0.68 and cautions(tab) == [too_fine, fell_short]
  expect saved_paper(tab).width == 1530.0
}

test "cutouts count toward the tie, and no choice disturbs them" {
  tab = open_ornament()
  for button in ["Leaf", "Fill the gaps", "Ornament"] { tab.click(button) }
  expect 0.22 <= said_tie(tab) <= 0.25
  before = save(tab)
  for sheet in ["Letter", "A4"] {
    tab.type("Sheet", sheet)
    for size in ["Life size", "Easy to snip", "My own", "One sheet"] {
      tab.type("Print size", size)
      expect tab.count(css(".decorating .notes p")) == 0
      expect paths_in(save(tab)) == paths_in(before)
    }
  }

  expect save(tab) == before
}

test "a saved file has the size and the tie that the page says, its margins, and lines as fine as ever" {
  set_time_limit(120s)
  tab = open_studio()
  write(tab, "Bo")
  tab.click(each("Ornament", "Wreath"))
  tab.type("Sheet", each("A4", "Letter"))
  size = each("One sheet", "Life size", "Easy to snip", "My own")
  tab.type("Print size", size)
  tab.click(outline_only)
  paper = saved_paper(tab)
  picture = picture_in(paper)

  said = numbers_in(outcome(tab)[0])
  expect (picture.extent().x / 10.0).is_near(said[0], 0.053)
  expect (picture.extent().y / 10.0).is_near(said[1], 0.053)
  expect 0.9 * tie_in(paper) - 0.01 < said_tie(tab) <= tie_in(paper)

  expect picture.middle().distance_to(Point(paper.width, paper.height).times(0.5)) < 0.002
  margins = [picture.low.x, picture.low.y].sorted()
  expect margins[0].is_near(15.0, 0.02) and (size == "One sheet" or margins[1].is_near(15.0, 0.02))

  last = paper.layers.size - 1
  expect paper.layers[last - 1].stroke_width.is_near(0.15, 0.0001)
  expect paper.layers[last].stroke_width.is_near(0.1, 0.0001)
}

test "the Apple tab says what the ornament will be, and follows the knife" {
  tab = open_studio()
  tab.type("Print size", "Life size")
  before = outcome(tab)
  expect before[0].starts_with("The ornament is 43.2 by 28.6 cm")
  tab.click("Pare")
  tab.type("Width", "100")
  wait(20s)
  after = outcome(tab)
  tab.click("Ornament")
  expect after != before and after == outcome(tab)
}

test "no figure outlives its peel, and a file that's saved at once is measured afresh" {
  tab = open_ornament()
  tab.type("Print size", "Easy to snip")
  match each(0..5) {
    0 => write(tab, "Bo")
    1 => tab.type("Width", "150")
    2 => tab.click("Fill the gaps")
    3 => tab.store(:local, "design", `{"message": "Bo", "printing": {"size": "easy_to_snip"}}`)
    else => {
      tab.click("Wreath")
      tab.type("Copies", "4")
    }
  }

  expect tab.texts(css(".outcome p")) == ["Measuring…"]
  at_once = save(tab)
  expect said_tie(tab) >= 0.8 and save(tab) == at_once
}

test "an older design opens on A4 and One sheet" {
  tab = open_blank_tab()
  tab.store(
    :local,
    "design",
    `{"message":"For Ada","variety":"green","guides":[],"pared":1.0,"cutouts":[],"wreath":{"copies":5,"swirl":9,"is_mixed":true}}`,
  )
  tab.visit("/")
  expect tab.value(field) == "For Ada"
  expect tab.value("Sheet") == "a4" and tab.value("Print size") == "one_sheet"
}

test "My own keeps its width while another size is chosen" {
  tab = open_studio()
  choose_own_size(tab, 77)
  tab.type("Print size", "Life size")
  expect outcome(tab)[0].starts_with("The ornament is 43.2 by 28.6 cm")
  tab.type("Print size", "My own")
  expect outcome(tab) == [
    "The ornament is 77.0 by 51.0 cm, on 5 sheets out of 3 rows and 3 columns.",
    "Its thinnest tie is 1.19 mm.",
  ]
}
