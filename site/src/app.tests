import test_tabs { css, open_blank_tab, role, wait }
import ./steps { drawn, open_studio }

with test_tabs

test "the page fits a small phone" {
  tab = open_studio()
  tab.resize(340, 700)
  for picture in ["Apple", "Ornament", "Wreath"] {
    tab.click(role(:tab, picture))
    expect not tab.overflows_horizontally(css("html"))
  }

  expect not tab.bounding_box(role(:tab, "Wreath")).overlaps(tab.bounding_box(css(".undoing")))
}

test "with reduced motion, the peel is wound back at once" {
  tab = open_blank_tab()
  tab.set_reduced_motion(true)
  tab.visit("/")
  tab.click("Wind it back")
  wait(100ms)
  expect drawn(tab, ".landed .paper").is_empty()
}

test "clicking and typing at random breaks nothing" {
  set_time_limit(3m)
  open_studio().run_random_steps(60)
}
