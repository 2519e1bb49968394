import test_tabs { css, open_tab }

import ./helpers { is_at, pick, place_of, read_point, slide_to }

with test_tabs

// The chart for Mars has 370 / 1.95 = 189.7 units to an AU.
test "the worlds start in their places" {
  tab = open_tab("/")
  expect is_at(place_of(tab, ".world.station"), 189.7, 0.0)
  expect is_at(place_of(tab, ".world.mars"), -185.9, -221.5)
  expect tab.texts(css(".name.destination")) == ["Mars"]
}

// The comet's chart has 370 / 2.95 = 125.4 units to an AU. On day 100, Mars is at 182.4 degrees,
// and its shadow ends 1.824 AU from the sun.
test "the comet's chart has its oval, the Parasol, and shadows that move" {
  tab = open_tab("/")
  expect tab.count(css(".shadow")) == 4 and tab.count(css(".parasol")) == 0
  pick(tab, "Comet Tuppence")
  expect tab.count(css(".shadow")) == 5 and tab.count(css(".parasol")) == 1
  expect tab.attribute(css(".track.destination"), "transform")
    == "translate(-84.5,-14.9) rotate(10)"

  tab.click("Toss the suitcase")
  slide_to(tab, 100)
  corners = tab.attribute(css(".shadow:nth-child(4)"), "points") else ""
  expect is_at(read_point(corners.split(' ').list()[2]), -228.6, 9.5)
}
