import test_tabs { css, open_tab }
import ./geometry { distance_to_edge }
import ./point { Outline, bounds }
import ./steps { drawn, field, write }
import ./variety { Variety }

with test_tabs

test "what's typed is snipped along the peel" {
  tab = open_tab("/")
  tab.click("Ornament")
  write(tab, "Oh, hi")
  expect tab.name_of(css(".keepsake")) == "A peel that says: OH, HI"
  expect drawn(tab, ".keepsake .holes").size == 2 + 3 + 1 + 3 + 1
  expect tab.texts(css(".count")) == ["6 of 240"]
  write(tab, "")
  expect drawn(tab, ".keepsake .holes").is_empty() and drawn(tab, ".keepsake .paper").size == 1
}

test "the page says what it couldn't cut" {
  tab = open_tab("/")
  write(tab, "Việt 🍎")
  expect tab.texts(css(".writing .notes p"))
    == ["The stencil can’t cut these, so they’re left out: 🍎", "These lose an accent: Ệ"]
  write(tab, "Zoë")
  expect tab.count(css(".writing .notes p")) == 0
}

test "the paper can be another color" {
  tab = open_tab("/")
  tab.click("Ornament")
  tab.click("Green paper")
  expect tab.attribute(css(".keepsake .paper"), "fill") == some("url(#paper-{Int(Variety.green)})")
}

test "the letters run from left to right, and the right way up" {
  tab = open_tab("/")
  tab.click("Ornament")
  write(tab, "I.")
  [stem, dot] =
    drawn(tab, ".keepsake .holes").map(hole => bounds(hole)) else panic("two holes are cut")
  expect stem.extent().y > 4.0 * dot.extent().y
  expect dot.middle().x > stem.middle().x and dot.low.y > stem.middle().y
}

test "the field takes 240 characters as the counter counts them, and no more" {
  (tab, full) = (open_tab("/"), "🍎".repeat(10) + "a".repeat(230))
  tab.click("Ornament")
  write(tab, "")
  tab.paste(field, full)
  expect tab.texts(css(".count")) == ["240 of 240"]
  expect tab.name_of(css(".keepsake")) == "A peel that says: {"A".repeat(230)}"
  expect tab.texts(css(".writing .notes p"))
    == ["The stencil can’t cut these, so they’re left out: 🍎"]

  holes = drawn(tab, ".keepsake .holes")
  expect holes.size == 3 * 230
  for key in ["x", "left", "left", "x"] {
    tab.press(key)
    expect tab.value(field) == full and tab.texts(css(".count")) == ["240 of 240"]
  }

  expect drawn(tab, ".keepsake .holes") == holes
}

// The characters are of one to four bytes. The pasted text begins and ends as the selected text
// does, so where it went can't be told by comparing the field with what it was.
test "wherever text is put in, the field takes what fits of it, and loses nothing else" {
  set_time_limit(120s)
  (room, selected, after) = (each(0, 1, 5), each("", "🍎é"), each("", "é🍎z"))
  fits = room + selected.char_count()
  before = "🍎愛" + " ".repeat(238 - fits - after.char_count())
  tab = open_tab("/")
  write(tab, "")
  tab.paste(field, before + selected + after)
  for _ in after.chars { tab.press("left") }
  for _ in selected.chars { tab.press("shift+left") }

  pasted = ["🍎", "a", "愛", "🍐", "é"]
  tab.paste(field, pasted.join(""))
  start = before + pasted[..min(fits, 5)].join("")
  expect tab.value(field) == start + after
  expect tab.texts(css(".count")) == ["{(start + after).char_count()} of 240"]

  // The caret is left after what was taken.
  for _ in after.chars { tab.press("delete") }
  tab.reload()
  expect tab.value(field) == start
}

fn gap_between(word: [Outline], next: [Outline]) -> F64 {
  distances = word.flat_map(hole => hole).flat_map(p => next.map(hole => distance_to_edge(hole, p)))
  distances.min() else panic("a word has holes")
}

test "on a thin ornament, I LOVE YOU lies evenly about the middle" {
  tab = open_tab("/")
  write(tab, "I love you")
  tab.type("Width", "70")
  tab.click("Ornament")
  holes = drawn(tab, ".keepsake .holes")
  expect holes.size == 1 + 10 + 6
  (first, second) = (gap_between(holes[..1], holes[1..11]), gap_between(holes[1..11], holes[11..]))
  expect max(first, second) <= 1.2 * min(first, second)

  // An even S is the same upside down, so its halfway point is the middle of its bounds.
  halfway = bounds(drawn(tab, ".keepsake .paper")[0]).middle()
  expect holes[0][0].x < halfway.x < holes[16][0].x
}
