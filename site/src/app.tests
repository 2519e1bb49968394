import test_tabs { css, open_tab }

import ./helpers { is_at, place_of }

with test_tabs

// The chart for Mars has 370 / 1.95 = 189.7 units to an AU.
test "the worlds start in their places" {
  tab = open_tab("/")
  expect is_at(place_of(tab, ".world.station"), 189.7, 0.0)
  expect is_at(place_of(tab, ".world.mars"), -185.9, -221.5)
  expect tab.texts(css(".name.destination")) == ["Mars"]
}
