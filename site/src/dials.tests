import test_tabs { BrowserTab, css, open_tab }

import ./helpers { enter, is_at, place_of, settings, text_of }

with test_tabs

// The strongest throw is 46 units from the middle of the dial.
fn point(tab: BrowserTab, right: F64, up: F64) { tab.point_at(css(".throw-dial"), right, -up) }

test "the throw follows a drag, even past the dial's edge, until it's let go" {
  tab = open_tab("/")
  point(tab, -32.2, 0.0)
  expect settings(tab) == "500 30 35 20 520"
  tab.pointer_down()
  expect settings(tab) == "2100 -90 35 20 520" and is_at(place_of(tab, ".knob"), -32.2, 0.0)
  point(tab, -60.0, -60.0)
  tab.pointer_up()
  point(tab, 0.0, 20.0)
  expect settings(tab) == "3000 -135 35 20 520"
}

test "the dial is locked during a flight" {
  tab = open_tab("/")
  tab.click("Toss the suitcase")
  point(tab, -32.2, 0.0)
  tab.pointer_down()
  tab.pointer_up()
  expect settings(tab) == "500 30 35 20 520" and tab.is_visible("Pause")
}

// At 60 degrees the arrow has a quarter of its full 90 units.
test "the diagram shows the push that each tilt gives" {
  (tilt, x, y, words) = each(
    ("60", 11.25, -19.5, "Pushes ahead, so the orbit winds outward."),
    ("0", 90.0, 0.0, "Pushes straight out, so there's no spiral."),
    ("-60", 11.25, 19.5, "Brakes the orbit, so it drops sunward."),
  )
  tab = open_tab("/")
  enter(tab, "Tilt", tilt)
  expect is_at(place_of(tab, ".arrowhead"), x, y) and text_of(tab, "figcaption") == words
}
