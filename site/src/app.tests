import test_tabs { css, open_blank_tab, role, wait }
import ./steps { drawn, hole_to_hang, is_on, open_pared, open_studio, outcome, saved_paper }

with test_tabs

test "README.md's example runs as it's shown" {
  tab = open_pared("I love you")
  expect tab.has_text(css(".measures"), "The whole peel is 81 cm long, and goes 5.0 times round.")
  tab.click(hole_to_hang)
  expect is_on(tab, "Ornament") and outcome(tab).has("The holes are too fine to snip by hand.")
  tab.type("Print size", "Easy to snip")
  expect outcome(tab) == [
    "The ornament is 39.0 by 25.6 cm, on 4 sheets out of 2 rows and 2 columns.",
    "Its thinnest tie is 0.81 mm.",
  ]

  expect saved_paper(tab).width == 420.0 and tab.downloads()[0].name == "one-long-peel-ornament.svg"
}

test "the page fits a small phone" {
  tab = open_studio()
  tab.resize(340, 700)
  for picture in ["Apple", "Ornament", "Wreath"] {
    tab.click(role(:tab, picture))
    expect not tab.overflows_horizontally(css("html"))
  }

  expect not tab.bounding_box(role(:tab, "Wreath")).overlaps(tab.bounding_box(css(".undoing")))
}

test "with reduced motion, the peel is wound back at once" {
  tab = open_blank_tab()
  tab.set_reduced_motion(true)
  tab.visit("/")
  tab.click("Wind it back")
  wait(100ms)
  expect drawn(tab, ".landed .paper").is_empty()
}

test "clicking and typing at random breaks nothing" {
  set_time_limit(3m)
  open_studio().run_random_steps(60)
}
