// Steps and questions that the page's tests share.
import test_tabs { BrowserTab, css }
import ./helpers { outlines_in }
import ./point { Outline }

pub fn write(tab: BrowserTab, message: Str) { tab.type("Write them a sentence", message) }

// The outlines that one <path> draws.
pub fn drawn(tab: BrowserTab, selector: Str) -> List<Outline> {
  outlines_in(tab.attribute(css(selector), "d") else panic("a path has no data"))
}
