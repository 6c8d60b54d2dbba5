// Steps and questions that the page's tests share.
import json
import test_tabs { BrowserTab, css, open_tab, role, wait }
import ./design { Design }
import ./painting { Paper, on_paper, outlines_in }
import ./point { Outline, Point }

pub const field = "Write them a sentence"
pub const outline_only = "Outline only, to cut from your own paper"
pub const hole_to_hang = "A hole to hang it by"

pub fn write(tab: BrowserTab, message: Str) { tab.type(field, message) }

// What a reload would bring back.
pub fn kept_design(tab: BrowserTab) -> Design {
  json.decode<Design>(tab.stored(:local, "design") else return Design {})
}

pub fn is_on(tab: BrowserTab, picture: Str) -> Bool {
  tab.attribute(role(:tab, picture), "aria-selected") == some("true")
}

// The line under the picture.
pub fn line(tab: BrowserTab) -> Text { tab.texts(css("#hint")).join("") }

// What Keep it says of the picture, once it has been measured.
pub fn outcome(tab: BrowserTab) -> List<Text> {
  wait(200ms)
  tab.texts(css(".outcome p"))
}

// The outlines that one <path> draws.
pub fn drawn(tab: BrowserTab, selector: Str) -> List<Outline> {
  outlines_in(tab.attribute(css(selector), "d") else panic("a path has no data"))
}

pub fn choose_own_size(tab: BrowserTab, across: Int) {
  tab.type("Print size", "My own")
  tab.type("Across", "{across}")
}

pub fn save(tab: BrowserTab) -> Text {
  tab.click("Save the picture")
  files = tab.downloads()
  files[files.size - 1].text()
}

pub fn saved_paper(tab: BrowserTab) -> Paper { on_paper(save(tab)) }

// Few frames make a long animation quick to test.
pub fn open_studio() -> BrowserTab {
  tab = open_tab("/")
  tab.set_frame_rate(4)
  tab
}

pub fn open_ornament() -> BrowserTab {
  tab = open_studio()
  tab.click("Ornament")
  tab
}

// A page on which this message has been pared, and has settled.
pub fn open_pared(message: Str) -> BrowserTab {
  tab = open_studio()
  write(tab, message)
  tab.click("Pare")
  wait(20s)
  tab
}

pub fn point_at(tab: BrowserTab, point: Point) { tab.point_at(css(".stage"), point.x, point.y) }

pub fn press_at(tab: BrowserTab, point: Point) {
  point_at(tab, point)
  tab.pointer_down()
  tab.pointer_up()
}

// Hiding a tab is how a test takes the focus from its window. Once it's shown, it has frames again.
pub fn leave_in_view(tab: BrowserTab) {
  tab.hide()
  tab.show()
}
