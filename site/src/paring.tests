import json
import test_tabs { BrowserTab, css, wait }
import ./design { Design }
import ./steps { drawn, field, open_pared, open_studio, write }

with test_tabs

test "one's own words get a whole apple, and paring lays them all on the table" {
  tab = open_studio()
  expect drawn(tab, ".landed .paper").size == 1
  write(tab, "Hi you")
  wait(3s)
  expect drawn(tab, ".landed .paper").is_empty() and tab.is_disabled("Wind it back")

  tab.click("Pare")
  wait(20s)
  expect drawn(tab, ".landed .paper").size == 1
  expect drawn(tab, ".landed .holes").size == 3 + 1 + 2 + 2 + 2
  expect drawn(tab, ".uncut .paper").is_empty() and tab.count(css(".hanging path")) == 0
  expect tab.is_disabled("Pare") and tab.is_disabled("Width")
}

// The skin is 199 square cm, and 12.5 cm from stalk to base. Each end of the peel tapers, which
// adds half a width to its length.
test "the peel's measurements follow its width" {
  tab = open_studio()
  write(tab, "Hi")
  tab.type("Width", "100")
  expect tab.texts(css(".width")) == ["10.0 mm"]
  expect tab.texts(css(".measures")) == [
    "Your words allow 25.0 mm at most. The whole peel is 200 cm long, and goes 12.5 times round.",
  ]
}

test "more words hold the knife to a thinner cut" {
  tab = open_studio()
  var last = 251
  for count in [1, 10, 25] {
    write(tab, "")
    tab.paste(field, "apple ".repeat(count))
    width = tab.value("Width").to_int() else panic("a slider holds a number")
    expect width < last and tab.attribute("Width", "max") == some("{width}")
    last = width
  }
}

test "Pause stops the knife, and so does hiding the tab" {
  tab = open_studio()
  tab.click("Pare")
  tab.hide()
  left = drawn(tab, ".landed .paper")
  wait(1m)
  tab.show()
  wait(1s)
  expect drawn(tab, ".landed .paper") == left

  tab.click("Pare")
  wait(1s)
  tab.click("Pause")
  paused = drawn(tab, ".landed .paper")
  wait(5s)
  expect drawn(tab, ".landed .paper") == paused and tab.is_enabled("Pare")
}

test "the peel winds back round the apple, and lies flat again just as it did" {
  tab = open_pared("For my dear old friend")
  flat = drawn(tab, ".landed .holes")
  tab.click("Wind it back")
  wait(10s)
  expect drawn(tab, ".landed .paper").is_empty() and drawn(tab, ".bare .paper").is_empty()
  expect not drawn(tab, ".wound .holes").is_empty()
  tab.click("Lay it flat")
  wait(10s)
  expect drawn(tab, ".landed .holes") == flat
}

test "correcting a word keeps the paring, and paring afresh keeps the words" {
  tab = open_pared("Ho")
  write(tab, "Hi")
  wait(5s)
  expect drawn(tab, ".landed .holes").size == 4
  tab.click("Pare afresh")
  wait(5s)
  expect drawn(tab, ".landed .paper").is_empty() and drawn(tab, ".wound .paper").is_empty()
  expect drawn(tab, ".plan .holes").size == 4
}

test "winding back stops the knife, and paring goes on from where it was" {
  tab = open_studio()
  tab.click("Pare")
  tab.click("Wind it back")
  wait(3s)
  expect drawn(tab, ".landed .paper").is_empty()
  tab.click("Pare")
  wait(10s)
  expect tab.is_disabled("Pare")
}

// The sample's cut has come 7.9 cm down at 2.05 cm a turn, which leaves 4.6 cm at 1 cm a turn.
test "a new width applies only to what's left to pare" {
  tab = open_studio()
  tab.type("Width", "100")
  expect tab.has_text(css(".measures"), "goes 8.4 times round")
}

test "a width that's set in the middle of a cut outlasts new words and a reload" {
  tab = open_studio()
  write(tab, "Hi")
  tab.click("Pare")
  wait(each(3s, 4s, 5s))
  tab.click("Pause")
  tab.type("Width", "80")
  write(tab, "Hi Grandma, you always gave me the bigger half")
  expect tab.texts(css(".width")) == ["8.0 mm"]
  tab.reload()
  expect tab.texts(css(".width")) == ["8.0 mm"]
  write(tab, "Hi")
  expect tab.texts(css(".width")) == ["8.0 mm"]
}

test "a width that's set on the sample holds for all of the apple that replaces it" {
  tab = open_studio()
  tab.type("Width", "100")
  write(tab, "Hi")
  expect tab.texts(css(".width")) == ["10.0 mm"]
  expect tab.has_text(css(".measures"), "goes 12.5 times round")
}

fn expect_width_to_outlast_words(tab: BrowserTab, last_set: Int) {
  for words in [40, 0, 12, 1] {
    write(tab, "")
    tab.paste(field, "apple ".repeat(words))
    limit = tab.attribute("Width", "max")?.to_int() else panic("a slider has a limit")
    expect tab.value("Width") == "{min(last_set, limit)}"
  }
}

// At 0.55, it's the sample that's written over.
test "Width is always what was last set, or the words' limit if that's less" {
  set_time_limit(120s)
  (first, second) = each((70, 230), (190, 90))
  tab = open_studio()
  tab.store(:local, "design", json.encode(Design { pared: each(0.0, 0.004, 0.3, 0.55, 0.8) }))
  tab.type("Width", "{first}")
  expect_width_to_outlast_words(tab, first)

  wait(2s)
  tab.click("Pare")
  wait(1s)
  tab.click("Pause")
  tab.type("Width", "{second}")
  expect_width_to_outlast_words(tab, second)
}

test "once the apple is pared, and only then, the page says how to choose another width" {
  remark = "This apple is pared. Pare afresh lets you choose another width."
  tab = open_studio()
  expect not tab.is_visible(remark)
  tab.click("Pare")
  wait(1s)
  expect not tab.is_visible(remark)
  wait(10s)
  expect tab.is_disabled("Width") and tab.texts(css(".slider + #width-remark")) == [remark]
  expect tab.attribute("Width", "aria-describedby") == some("width-remark")
  tab.click("Pare afresh")
  expect tab.is_enabled("Width") and not tab.is_visible(remark)
}
