import test_tabs { BrowserTab, css, wait }
import ./geometry { area_of }
import ./steps { choose_own_size, drawn, is_on, open_ornament, open_studio, outline_only, write }

with test_tabs

test "a wreath has as many copies as were asked for, evenly spaced and all on the sheet" {
  tab = open_studio()
  write(tab, "Hi")
  tab.click("Wreath")
  tab.type("Copies", "5")
  tab.type("Swirl", "60")
  expect tab.name_of(css(".keepsake")) == "A wreath that says: HI" and tab.count(css(".piece")) == 5

  copies = List.filled_by(5, i => drawn(tab, ".piece:nth-of-type({i + 1}) .paper")[0])
  spacing = copies[0][0].distance_to(copies[1][0])
  expect spacing > 1000.0
  for i, outline in copies {
    expect drawn(tab, ".piece:nth-of-type({i + 1}) .holes").size == 4
    expect (area_of(outline) / area_of(copies[0])).is_near(1.0, 0.01)
    expect outline[0].distance_to(copies[(i + 1) % 5][0]).is_near(spacing, 3.0)
    expect outline.all(point => 600.0 <= point.x <= 11_280.0 and 600.0 <= point.y <= 7800.0)
  }

  tab.type("Swirl", "0")
  expect drawn(tab, ".piece:nth-of-type(1) .paper")[0] != copies[0]
}

test "a wreath's papers can be mixed" {
  tab = open_studio()
  tab.click("Wreath")
  tab.type("Copies", "8")
  scarlet = css(`.paper[fill="url(#paper-0)"]`)
  expect tab.count(scarlet) == 8
  tab.click("Mix the papers")
  expect tab.count(scarlet) == 2
}

test "the tabs show the names of the sheets that are printed, and their joins" {
  tab = open_ornament()
  expect tab.count(css(".joins")) == 0
  choose_own_size(tab, 60)
  expect tab.texts(css(".joins text")) == ["A1", "B1", "B2", "B3", "C3"]

  // B2 is in the middle, and is 257 by 170 mm between its joins. The peel is drawn 267 mm across.
  joins = ["x", "y", "width", "height"].filter_map(
    name => tab.attribute(css(".joins rect:nth-of-type(3)"), name)?.to_float()
  )

  (width, height) = (257.0 * 40.0 * 267.0 / 600.0, 170.0 * 40.0 * 267.0 / 600.0)
  for i, expected in [5940.0 - width / 2.0, 4200.0 - height / 2.0, width, height] {
    expect joins[i].is_near(expected, 0.01)
  }

  tab.click("Wreath")
  expect tab.texts(css(".joins text")).join(" ") == "A1 A2 A3 B1 B2 B3 C1 C2 C3 D1 D2 D3"
}

test "at life size, I love you on the thinnest peel takes five sheets" {
  tab = open_ornament()
  write(tab, "I love you")
  tab.type("Width", "70")
  tab.type("Print size", "Life size")
  wait(1s)
  expect tab.texts(css(".joins text")) == ["A1", "B1", "B2", "B3", "C3"]
}

test "Outline only leaves just the Apple tab, and is no part of the design" {
  tab = open_studio()
  tab.click(outline_only)
  expect is_on(tab, "Ornament") and tab.is_checked(outline_only) and tab.is_disabled("Undo")
  tab.click("Wreath")
  for is_ticked in [false, true] {
    tab.click(outline_only)
    expect is_on(tab, "Wreath") and tab.is_checked(outline_only) == is_ticked
  }

  tab.reload()
  expect is_on(tab, "Apple") and not tab.is_checked(outline_only)
}

fn is_close_up(tab: BrowserTab) -> Bool {
  wait(1s)
  tab.bounding_box(css(".keepsake")).width > tab.bounding_box(css(".frame")).width
}

test "going to another tab or saving ends a close-up" {
  tab = open_ornament()
  for button in ["Wreath", "Save the picture"] {
    tab.click("Zoom in")
    expect is_close_up(tab)
    tab.click(button)
    expect not is_close_up(tab) and is_on(tab, "Wreath")
  }

  expect tab.is_visible("Saved as one-long-peel-wreath.svg")
}
