import test_tabs { css }
import ./helpers { area_of }
import ./steps { drawn, open_studio, write }

with test_tabs

test "a wreath has as many copies as were asked for, evenly spaced and all on the sheet" {
  tab = open_studio()
  write(tab, "Hi")
  tab.click("Wreath")
  tab.type("Copies", "5")
  tab.type("Swirl", "60")
  expect tab.name_of(css(".sheet")) == "A wreath that says: HI" and tab.count(css(".piece")) == 5

  copies = List.filled_by(5, i => drawn(tab, ".piece:nth-of-type({i + 1}) .paper")[0])
  spacing = copies[0][0].distance_to(copies[1][0])
  expect spacing > 1000.0
  for i, outline in copies {
    expect drawn(tab, ".piece:nth-of-type({i + 1}) .holes").size == 4
    expect (area_of(outline) / area_of(copies[0])).is_near(1.0, 0.01)
    expect outline[0].distance_to(copies[(i + 1) % 5][0]).is_near(spacing, 3.0)
    expect outline.all(point => 600.0 <= point.x <= 11_280.0 and 600.0 <= point.y <= 7800.0)
  }

  tab.type("Swirl", "0")
  expect drawn(tab, ".piece:nth-of-type(1) .paper")[0] != copies[0]
}

test "a wreath's papers can be mixed" {
  tab = open_studio()
  tab.click("Wreath")
  tab.type("Copies", "8")
  scarlet = css(`.paper[fill="url(#paper-0)"]`)
  expect tab.count(scarlet) == 8
  tab.click("Mix the papers")
  expect tab.count(scarlet) == 2
}
