import test_tabs { BrowserTab, css, open_tab }

import ./helpers { is_at, read_point, slide_to, text_of }
import ./routes { link_to, to_mars_on_day_40 }
import ./vector { Vector }

with test_tabs

fn point_after(tab: BrowserTab, gauge: Int, elapsed: Int) -> Vector {
  points = tab.attribute(css(".gauge:nth-child({gauge}) polyline"), "points") else ""
  read_point(points.split(' ').list()[elapsed])
}

// A separate integration gives 193.28 million km and 22.287 km/s on day 300, and 1.34 km/s on day
// 940.
test "the gauges show the day's figures, and no more of the voyage than has been flown" {
  tab = open_tab("/")
  tab.click("Toss the suitcase")
  slide_to(tab, 300)
  expect text_of(tab, ".gauge b") == "193.3 million km | 22.29 km/s"
  expect is_at(point_after(tab, 1, 300), 57.5, 9.1) and is_at(point_after(tab, 2, 940), 180.3, 40.7)
  expect tab.attribute(css(".gauge:first-child .goal"), "y") == "36"

  slide_to(tab, 365)
  expect tab.attribute(css(".gauge:first-child .so-far"), "width") == "70"
}

// The 1,420 days from day 40 to day 1460 fill 280 units, so day 395 is a quarter of the way along.
test "the gauges begin on the leaving day" {
  tab = open_tab(link_to(:marmalade, to_mars_on_day_40))
  tab.click("Toss the suitcase")
  expect tab.attribute(css(".gauge:first-child .so-far"), "width") == "0"
  slide_to(tab, 395)
  expect tab.attribute(css(".gauge:first-child .so-far"), "width") == "70"

  marker = css(".gauge:first-child circle")
  at = read_point("{tab.attribute(marker, "cx") else ""},{tab.attribute(marker, "cy") else ""}")
  expect is_at(point_after(tab, 1, 355), at.x, at.y) and at.x == 70.0
}
