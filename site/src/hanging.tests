// The hole to hang it by, as the page shows, saves and prints it.
import test_tabs { BrowserTab, css, open_blank_tab, wait }
import ./drawings { cream }
import ./geometry { area_of, distance_to_edge, encloses, least_paper, meeting_in }
import ./painting { Paper, layers_in, numbers_in, on_paper, paint_at }
import ./point { Outline, Point, bounds }
import ./samples { grandma }
import ./steps {
  choose_own_size, drawn, hole_to_hang, line, open_ornament, open_pared, open_studio, outcome,
  outline_only, save, saved_paper, write,
}

with test_tabs

const no_room =
  "There's no room for a hole to hang it by. Try a larger Print size, or fewer cutouts."

fn open_hung() -> BrowserTab {
  tab = open_ornament()
  tab.click(hole_to_hang)
  tab
}

fn hangs_by(tab: BrowserTab, part: Str) -> Bool {
  line(tab) == "The whole peel, as it will print. Cut round it, and hang it by {part}."
}

fn holes_in(paper: Paper) -> List<Outline> { paper.layers[1].outlines }

// The last hole is round and 4 mm across, and this is its centre.
fn eyelet_in(paper: Paper) -> Point {
  hole = holes_in(paper).last() else panic("there's a hole")
  centre = bounds(hole).middle()
  expect hole.all(corner => corner.distance_to(centre).is_near(2.0, 0.005))
  expect area_of(hole).abs().is_near(12.566, 0.05)
  centre
}

fn expect_eyelet_at(paper: Paper, x: F64, y: F64) {
  expect eyelet_in(paper).x.is_near(x, 2.0) and eyelet_in(paper).y.is_near(y, 0.5)
}

// Ticks the box, and expects the file to gain one hole that meets nothing, and to keep all else.
fn tick_for_one_more_hole(tab: BrowserTab) -> Paper {
  before = saved_paper(tab)
  tab.click(hole_to_hang)
  paper = saved_paper(tab)
  (edge, holes) = (paper.layers[0].outlines[0], holes_in(paper))
  expect (paper.width, paper.height) == (before.width, before.height)
  expect paper.layers.size == 2 and paper.layers[0] == before.layers[0]
  expect holes[..holes.size - 1] == holes_in(before)
  expect encloses(edge, eyelet_in(paper)) and meeting_in(holes + [edge]) == none
  paper
}

test "the sample gains one cream hole at the top of its coil, and unticking takes it away" {
  tab = open_ornament()
  (before, said) = (save(tab), outcome(tab))
  expect not tab.is_checked(hole_to_hang) and hangs_by(tab, "one coil")
  expect said[..2]
    == ["The ornament is 26.7 by 17.7 cm, on one sheet.", "Its thinnest tie is 0.41 mm."]

  paper = tick_for_one_more_hole(tab)
  expect holes_in(paper).size == 93 + 1
  expect_eyelet_at(paper, 51.3, 22.9)
  expect paint_at(paper.layers, eyelet_in(paper)) == [cream]
  expect drawn(tab, ".keepsake .holes") == layers_in(save(tab))[1].outlines
  expect outcome(tab) == said and hangs_by(tab, "the hole")

  tab.click(hole_to_hang)
  expect save(tab) == before and hangs_by(tab, "one coil")
}

test "it's still 4 mm across at 60 and 150 cm" {
  tab = open_hung()
  choose_own_size(tab, 60)
  expect_eyelet_at(saved_paper(tab), 96.5, 29.2)
  expect tab.texts(css(".joins text")) == ["A1", "B1", "B2", "B3", "C3"]
  tab.type("Across", "150")
  expect_eyelet_at(saved_paper(tab), 218.9, 50.4)
}

test "on Letter with Outline only, it's an unfilled circle with a line as fine as the letters'" {
  tab = open_hung()
  tab.type("Sheet", "Letter")
  tab.click(outline_only)
  paper = saved_paper(tab)
  expect_eyelet_at(paper, 48.9, 31.3)
  expect holes_in(paper).size == 93 + 1 and paper.layers[1].fill.is_empty()
  expect paper.layers[1].stroke_width.is_near(0.1, 0.0001)
  colors =
    [1.9, 2.0, 2.1].flat_map(x => paint_at(paper.layers, eyelet_in(paper).plus(Point(x, 0.0))))
  expect colors == ["#ffffff", "#000000", "#ffffff"]
}

test "it follows the words, and with none it's the only hole and gives the tie" {
  tab = open_hung()
  write(tab, "I love you")
  expect_eyelet_at(saved_paper(tab), 51.7, 25.7)
  write(tab, "")
  paper = saved_paper(tab)
  expect_eyelet_at(paper, 51.7, 25.7)
  expect holes_in(paper).size == 1

  [_, tie] = outcome(tab) else panic("there's a size and a tie, and no warning")
  least = least_paper(paper.layers[0].outlines[0], holes_in(paper))
  expect least - 0.03 < numbers_in(tie)[0] <= least
}

fn marks_on_table(tab: BrowserTab) -> (Size, List<List<Outline>>) {
  (
    tab.count(css(".stage *")),
    ["uncut", "landed", "plan"].map(part => drawn(tab, ".{part} .holes")),
  )
}

test "neither the wreath nor the apple has it" {
  tab = open_studio()
  apple = marks_on_table(tab)
  tab.click("Wreath")
  (before, said) = (save(tab), outcome(tab))
  for button in ["Ornament", hole_to_hang, "Wreath"] { tab.click(button) }
  expect save(tab) == before and outcome(tab) == said

  // The box doesn't leave the Wreath tab, as it does the Apple tab.
  for _ in 0..2 { tab.click(hole_to_hang) }
  expect tab.is_checked(hole_to_hang) and save(tab) == before
  tab.click("Apple")
  expect marks_on_table(tab) == apple
}

test "ticking on the Apple tab shows the ornament, and Undo, Redo and a reload follow the box" {
  tab = open_studio()
  tab.click(hole_to_hang)
  for (button, is_ticked) in [("Ornament", true), ("Undo", false), ("Redo", true)] {
    expect tab.is_visible(css(".keepsake"))
    tab.click(button)
    expect tab.is_checked(hole_to_hang) == is_ticked
    expect drawn(tab, ".keepsake .holes").size == if is_ticked { 94 } else { 93 }
  }

  tab.reload()
  expect tab.is_checked(hole_to_hang)
  expect_eyelet_at(saved_paper(tab), 51.3, 22.9)
}

test "Ctrl+Z unticks the box while it has the focus, and takes back nothing else" {
  tab = open_ornament()
  choose_own_size(tab, 70)
  tab.click(hole_to_hang)
  tab.press_in(hole_to_hang, "ctrl+z")
  expect not tab.is_checked(hole_to_hang) and tab.value("Across") == "70"
}

test "an older design opens with the box off" {
  tab = open_blank_tab()
  tab.store(
    :local,
    "design",
    `{"message":"For Ada","variety":"green","guides":[],"pared":1.0,"cutouts":[],"wreath":{"copies":5,"swirl":9,"is_mixed":true},"printing":{"stock":"letter","size":"my_own","own":77}}`,
  )
  tab.visit("/")
  expect tab.value("Across") == "77" and not tab.is_checked(hole_to_hang)
}

test "no letter or cutout gives way to it, and it changes no size and brings no warning" {
  set_time_limit(120s)
  tab = open_ornament()
  write(tab, each("", "Bo", grandma))
  for button in ["Blossom", "Fill the gaps", "Ornament"] { tab.click(button) }
  tab.type("Print size", each("One sheet", "Life size", "Easy to snip"))
  said = outcome(tab)
  paper = tick_for_one_more_hole(tab)
  expect outcome(tab)[0] == said[0] and outcome(tab)[2..] == said[2..]
  expect numbers_in(outcome(tab)[1])[0] <= least_paper(paper.layers[0].outlines[0], holes_in(paper))
}

test "Clear all cutouts leaves it, and cutouts are added as if it weren't there" {
  tab = open_ornament()
  for button in ["Fill the gaps", "Ornament"] { tab.click(button) }
  filled = drawn(tab, ".keepsake .holes")
  for button in [hole_to_hang, "Clear all cutouts"] { tab.click(button) }
  expect holes_in(saved_paper(tab)).size == 93 + 1
  expect_eyelet_at(saved_paper(tab), 51.3, 22.9)

  for button in ["Fill the gaps", "Ornament"] { tab.click(button) }
  holes = drawn(tab, ".keepsake .holes")
  expect holes[..holes.size - 1] == filled and meeting_in(holes) == none
}

test "Mend leaves it" {
  tab = open_pared("")
  tab.click("Pip")
  for key in ["left", "enter"] { tab.press_in(css(".stage"), key) }
  tab.click(hole_to_hang)
  [_, eyelet] = holes_in(saved_paper(tab)) else panic("there's a pip and the hole")
  for button in ["Apple", "Mend"] { tab.click(button) }
  for key in ["left", "enter"] { tab.press_in(css(".stage"), key) }
  expect holes_in(saved_paper(tab)) == [eyelet]
}

test "a ribbon that's too thin gets none, and the page says so until it's printed larger" {
  tab = open_ornament()
  write(tab, "I love you")
  tab.type("Width", "70")
  (before, said) = (save(tab), outcome(tab))
  tab.click(hole_to_hang)
  expect save(tab) == before and outcome(tab) == [no_room] + said
  expect tab.is_checked(hole_to_hang) and hangs_by(tab, "one coil")

  tab.click("Wreath")
  expect not outcome(tab).has(no_room)
  tab.click("Ornament")

  // The ribbon is now 7 mm wide.
  tab.type("Print size", "Life size")
  paper = saved_paper(tab)
  expect distance_to_edge(paper.layers[0].outlines[0], eyelet_in(paper)).is_near(3.5, 0.07)
  expect not outcome(tab).has(no_room) and hangs_by(tab, "the hole")
}

test "a file that's saved as soon as the words change has the hole at its true size" {
  set_time_limit(120s)
  tab = open_hung()
  tab.type("Print size", each("Life size", "Easy to snip"))
  write(tab, grandma)
  expect tab.texts(css(".outcome p")) == ["Measuring…"]
  at_once = save(tab)
  _ = eyelet_in(on_paper(at_once))
  wait(1s)
  expect save(tab) == at_once
}

test "a ribbon that would leave 0.3 mm beside it gets none, and a wider or larger one does" {
  tab = open_ornament()
  write(tab, "I love you")
  tab.type("Width", "105")
  before = save(tab)
  tab.click(hole_to_hang)
  expect outcome(tab)[0] == no_room and hangs_by(tab, "one coil")
  expect tab.is_checked(hole_to_hang) and save(tab) == before

  choose_own_size(tab, 40)
  expect_eyelet_at(saved_paper(tab), 69.7, 18.5)
  tab.type("Print size", "One sheet")
  tab.type("Width", "130")
  expect_eyelet_at(saved_paper(tab), 50.6, 19.6)
}

test "it keeps 0.8 mm from letters that are finer than that, and stays in the upper coil" {
  tab = open_hung()
  expect_eyelet_at(saved_paper(tab), 51.5, 23.0)
  write(
    tab,
    "Grandma, you always gave me the bigger half, and you never once let the peel break. I still try every autumn.",
  )

  paper = saved_paper(tab)
  (centre, holes) = (eyelet_in(paper), holes_in(paper))
  for cut in holes[..holes.size - 1] + paper.layers[0].outlines {
    expect distance_to_edge(cut, centre) - 2.0 >= 0.8
  }

  expect centre.x < paper.width / 2.0 and centre.y < paper.height / 2.0
  expect outcome(tab)[1] == "Its thinnest tie is 0.26 mm." and hangs_by(tab, "the hole")
}
