import test_tabs { BrowserTab, css, wait }
import ./steps { choose_own_size, open_ornament, open_studio, write }

with test_tabs

fn on_page(tab: BrowserTab, page: Int, selector: Str) -> List<Text> {
  tab.texts(css(".page:nth-child({page}) {selector}"))
}

test "the sample at 60 cm prints on five pages, each naming its printed neighbours" {
  tab = open_ornament()
  choose_own_size(tab, 60)
  tab.set_printing(true)
  expect tab.texts(css(".page .name")) == ["A1", "B1", "B2", "B3", "C3"].map(name => "Sheet {name}")
  expect List.filled_by(5, i => on_page(tab, i + 1, ".neighbour").join(", ")) == [
    "Below: B1",
    "Above: A1, Right: B2",
    "Left: B1, Right: B3",
    "Left: B2, Below: C3",
    "Above: B3",
  ]

  expect tab.texts(css(".page .bar-label")) == List<Text>.filled(5, "50 mm")
  expect not tab.is_visible(css(".keepsake")) and not tab.is_visible("Print")
}

test "every name, bar and diamond is in a margin, and 5 mm or more from the paper's edge" {
  (sheet, width, height) = each(("A4", 297.0, 210.0), ("Letter", 279.4, 215.9))
  tab = open_studio()
  write(tab, "")
  tab.type("Sheet", sheet)
  choose_own_size(tab, 60)
  tab.click("Wreath")
  tab.set_printing(true)

  // This is B2, which has all four neighbours.
  paper = tab.bounding_box(css(".page:nth-child(5) > svg"))
  to_mm = 25.4 / 96.0
  expect (paper.width * to_mm).is_near(width, 0.01) and (paper.height * to_mm).is_near(height, 0.01)
  expect (tab.bounding_box(css(".page:nth-child(5) .bar")).width * to_mm).is_near(50.0, 0.01)

  boxes = tab.bounding_boxes(css(".page:nth-child(5) .margins > *"))
  expect boxes.size == 4 + 4 + 8
  for i, box in boxes {
    (left, top) = ((box.x - paper.x) * to_mm, (box.y - paper.y) * to_mm)
    (right, bottom) = (width - left - box.width * to_mm, height - top - box.height * to_mm)
    expect min(min(left, right), min(top, bottom)) >= 5.0
    expect max(max(left, right) - width, max(top, bottom) - height) > -15.0
    expect not boxes[..i].any(other => other.overlaps(box))
  }
}

// README.md gives this figure for lining up rows that differ in length.
test "every diamond points along a line that's 20 mm from the paper's edge" {
  (sheet, width, height) = each(("A4", 297.0, 210.0), ("Letter", 279.4, 215.9))
  tab = open_ornament()
  tab.type("Sheet", sheet)
  choose_own_size(tab, 60)
  tab.set_printing(true)

  // This is B2, which has all eight.
  paper = tab.bounding_box(css(".page:nth-child(3) > svg"))
  diamonds = tab.bounding_boxes(css(".page:nth-child(3) polygon"))
  expect diamonds.size == 8
  for box in diamonds {
    x = (box.x + box.width / 2.0 - paper.x) * 25.4 / 96.0
    y = (box.y + box.height / 2.0 - paper.y) * 25.4 / 96.0
    from_edge = if box.width > box.height { min(y, height - y) } else { min(x, width - x) }
    expect from_edge.is_near(20.0, 0.05)
  }
}

test "a picture that fits one sheet prints with nothing in its margins" {
  tab = open_ornament()
  choose_own_size(tab, 20)
  tab.set_printing(true)
  expect tab.is_visible(css(".keepsake")) and tab.count(css(".page, .joins")) == 0
}

test "Print goes from the apple to the ornament's pages, which are dropped afterwards" {
  tab = open_studio()
  choose_own_size(tab, 60)
  tab.click("Print")
  tab.set_printing(true)
  expect tab.count(css(".page")) == 5 and tab.count(css(".studio:has(.page)")) == 1
  tab.set_printing(false)
  wait(1s)
  expect tab.count(css(".studio:has(.page)")) == 0
}

test "the browser's own Print measures afresh, however soon after typing it comes" {
  tab = open_ornament()
  tab.type("Print size", "Easy to snip")
  write(tab, "")
  tab.set_printing(true)
  expect tab.is_visible(css(".keepsake")) and tab.count(css(".page, .joins")) == 0
}

test "the page says to print at 100%, and to join the sheets if there are several" {
  tab = open_ornament()
  expect tab.texts(css(".outcome small")) == ["Print at 100%."]
  choose_own_size(tab, 60)
  expect tab.has_text(css(".outcome small"), "Print at 100%, and join the sheets before cutting")
}

// A browser may never say that printing is over.
test "pages that are still drawn follow a change to the wreath" {
  tab = open_studio()
  write(tab, "")
  choose_own_size(tab, 60)
  tab.click("Wreath")
  tab.type("Copies", "4")
  tab.click("Print")
  tab.type("Copies", "12")
  wait(1s)
  tab.set_printing(true)
  expect tab.count(css(".page")) == 12
}
