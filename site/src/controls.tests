// Where one step of Undo ends and the next begins, as a person goes from control to control.
import test_tabs { BrowserTab, css, wait }
import ./design { Design }
import ./globe
import ./point { Point }
import ./steps { kept_design, open_studio, point_at }

with test_tabs

// `share` is how far along the slider it's pressed.
fn click_slider(tab: BrowserTab, label: Str, share: F64) {
  box = tab.bounding_box(label)
  tab.point_at(label, share * box.width, box.height / 2.0)
  tab.pointer_down()
  tab.pointer_up()
}

// A finger doesn't give a slider the focus.
fn slide_by_touch(tab: BrowserTab, label: Str, share: F64) {
  box = tab.bounding_box(label)
  tab.finger_down(label, box.width / 2.0, box.height / 2.0)
  tab.finger_move(label, share * box.width, box.height / 2.0)
  tab.finger_up()
}

fn hold_apple(tab: BrowserTab) {
  point_at(tab, globe.middle)
  tab.pointer_down()
  wait(1s)
  tab.pointer_up()
}

test "clicking Width and then holding the apple are two steps" {
  tab = open_studio()
  click_slider(tab, "Width", 0.17)
  narrowed = kept_design(tab)
  hold_apple(tab)
  expect kept_design(tab).pared > narrowed.pared
  tab.click("Undo")
  expect kept_design(tab) == narrowed and tab.value("Width") != "205"
  tab.click("Undo")
  expect tab.texts(css(".width")) == ["20.5 mm"]
}

test "sliding Copies and then Swirl by touch are two steps" {
  tab = open_studio()
  tab.click("Wreath")
  slide_by_touch(tab, "Copies", 1.0)
  slide_by_touch(tab, "Swirl", 0.0)
  for dials in [["12", "0"], ["12", "48"], ["8", "48"]] {
    expect [tab.value("Copies"), tab.value("Swirl")] == dials
    if tab.is_enabled("Undo") { tab.tap("Undo") }
  }
}

test "a cut is one step with the widths that are set during it, by slider or by hand" {
  tab = open_studio()
  tab.click("Pare")
  wait(500ms)
  click_slider(tab, "Width", 0.5)
  wait(500ms)
  slide_by_touch(tab, "Width", 0.8)
  point_at(tab, globe.middle)
  tab.pointer_down()
  point_at(tab, globe.middle.minus(Point(0.0, 200.0)))

  // The hand stays on the apple after the cut is through.
  wait(15s)
  expect kept_design(tab).pared == 1.0 and kept_design(tab).guides.size > 1
  point_at(tab, globe.middle.minus(Point(0.0, 400.0)))
  tab.pointer_up()
  tab.click("Undo")
  expect kept_design(tab) == Design {} and tab.is_disabled("Undo")
}
