import json
import test_tabs { BrowserTab, css, wait }
import ./design { Design }
import ./geometry { encloses }
import ./motifs { Punch }
import ./peel { Peel }
import ./point { bounds }
import ./steps { drawn, open_pared, open_studio, point_at }

with test_tabs

fn ring(tab: BrowserTab, selector: Str) -> Point {
  [x, y] = ["cx", "cy"].filter_map(name => tab.attribute(css(selector), name)?.to_float()) else {
    panic("a ring has no middle")
  }

  Point(x, y)
}

test "holding the apple pares it, sliding guides the width, and letting go stops" {
  tab = open_studio()
  point_at(tab, globe.middle)
  tab.pointer_down()
  point_at(tab, globe.middle.minus(Point(0.0, 2000.0)))
  wait(1s)
  expect tab.texts(css(".width")) == ["7.0 mm"] and tab.is_visible("Pause")

  // The words allow no wider cut than this, however far the hand goes.
  point_at(tab, globe.middle.plus(Point(0.0, 3000.0)))
  expect tab.texts(css(".width")) == ["20.5 mm"]
  tab.pointer_up()
  stopped = drawn(tab, ".landed .paper")
  wait(2s)
  expect drawn(tab, ".landed .paper") == stopped
}

test "a second finger doesn't take the knife, and an interrupted touch puts it down" {
  tab = open_studio()
  tab.finger_down(css(".stage"), globe.middle.x, globe.middle.y)
  tab.finger_down(css(".stage"), 3000.0, 7000.0, finger: 2)
  tab.finger_move(css(".stage"), 3000.0, 500.0, finger: 2)
  tab.finger_up(finger: 2)
  expect tab.texts(css(".width")) == ["20.5 mm"] and tab.is_visible("Pause")
  tab.cancel_touch()
  expect tab.is_enabled("Pare")
}

test "pointing at a letter on the ribbon turns the apple to the same letter, and back" {
  tab = open_pared("I")
  on_ribbon = drawn(tab, ".landed .holes")[0]
  point_at(tab, bounds(on_ribbon).middle())
  wait(2s)
  on_apple = drawn(tab, ".bare .holes")[0]
  expect encloses(on_apple, ring(tab, ".on-apple"))

  point_at(tab, Point(500.0, 6000.0))
  expect tab.count(css(".twins")) == 0
  point_at(tab, bounds(on_apple).middle())
  expect encloses(on_ribbon, ring(tab, ".on-ribbon"))
}

test "dragging a pared apple carries its marks along with the hand" {
  tab = open_pared("I")
  tab.press_in(css(".stage"), "up")
  wait(2s)
  before = bounds(drawn(tab, ".bare .holes")[0]).middle()
  point_at(tab, before)
  tab.pointer_down()
  point_at(tab, before.plus(Point(500.0, 300.0)))
  tab.pointer_up()
  wait(2s)
  after = bounds(drawn(tab, ".bare .holes")[0]).middle()
  expect after.distance_to(before.plus(Point(500.0, 300.0))) < 80.0
}

// A blank peel with the smallest pip, this many squares from its middle, and Mend in hand.
fn open_to_mend(along: Int, across: Int) -> BrowserTab {
  blank = Peel([], [], [])
  spot = blank.ribbon.spot_of(Point(F64(blank.ribbon.length() / 2 + along), F64(50 + across)))
  pip = blank.try_punch(Punch { motif: :pip, scale: 70 }, spot).cutout
  tab = open_studio()
  tab.store(:local, "design", json.encode(Design { message: "", cutouts: [pip] }))
  tab.click("Mend")
  tab.focus(css(".stage"))
  tab
}

test "a pip that the arrows step over can be mended from the keyboard" {
  tab = open_to_mend(12, 0)
  for key in ["right", "enter", "left", "enter"] { tab.press(key) }
  expect drawn(tab, ".plan .holes").size == 1
  for _ in 0..12 { tab.press("shift+right") }
  tab.press("enter")
  expect drawn(tab, ".plan .holes").is_empty()
}

fn walk(tab: BrowserTab, along: Int, across: Int) {
  ways = [
    (if along < 0 { "left" } else { "right" }, along.abs(), 25),
    (if across < 0 { "up" } else { "down" }, across.abs(), 10),
  ]

  for key in ["up", "down"] { tab.press_in(css(".stage"), key) }
  for (key, squares, stride) in ways {
    for _ in 0..squares / stride { tab.press(key) }
    for _ in 0..squares % stride { tab.press("shift+{key}") }
  }
}

test "the keyboard can mend and cut at any square" {
  (along, across) = (each(-38, -7, 0, 13, 44), each(-26, -3, 0, 15))
  tab = open_to_mend(along, across)
  pointed = drawn(tab, ".plan .holes")[0][0]
  walk(tab, along, across)
  tab.press("enter")
  expect drawn(tab, ".plan .holes").is_empty()

  tab.click("Pip")
  for (dial, value) in [("Size", "70"), ("Lean", "0")] { tab.type(dial, value) }
  walk(tab, along, across)
  tab.press("enter")

  // A patch is rounded to whole squares, which are about 6 units across here.
  expect drawn(tab, ".plan .holes")[0][0].distance_to(pointed) < 10.0
}

test "undoing a width leaves no ring beyond the end of the peel" {
  tab = open_studio()
  for button in ["Pare afresh", "Pip"] { tab.click(button) }
  tab.type("Width", "70")
  for key in ["right", "ctrl+z"] { tab.press_in(css(".stage"), key) }
  expect tab.count(css(".twins")) == 0 and tab.count(css(".preview")) == 0
}

test "the aim is kept while the ribbon is the same, and dropped when it isn't" {
  (tab, other) = (open_studio(), open_studio())
  other.type("Width", "70")
  tab.press_in(css(".stage"), "right")
  before = drawn(tab, ".plan .paper")
  match each(0..5) {
    0 => other.type("Width", "200")
    1 => steps.write(other, "Hi")
    2 => other.click("Pare afresh")
    3 => other.click("Fill the gaps")
    else => other.click("Green paper")
  }

  expect (tab.count(css(".twins")) == 1) == (drawn(tab, ".plan .paper") == before)
}
