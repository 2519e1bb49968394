import test_tabs { css, open_tab }

import ./helpers {
  cells_under, day_slider, is_at, open_screen, pick, place_of, read_point, screen_widths, set_plan,
  slide_to, text_of, toss_and_skip,
}

with test_tabs

// The chart for Mars has 370 / 1.95 = 189.7 units to an AU.
test "the worlds start in their places" {
  tab = open_tab("/")
  expect is_at(place_of(tab, ".world.station"), 189.7, 0.0)
  expect is_at(place_of(tab, ".world.mars"), -185.9, -221.5)
  expect tab.texts(css(".name.destination")) == ["Mars"]
}

test "the keys toss, pause and skip, and a second T doesn't toss twice" {
  tab = open_tab("/")
  for key in ["p", "s"] { tab.press(key) }
  expect tab.is_visible("At the station")
  for key in ["t", "p", "t"] { tab.press(key) }
  expect tab.is_visible("Play") and tab.is_visible("Locked, and in flight")
  tab.press("s")
  expect tab.is_visible("Day 1460") and tab.count(css("tbody tr")) == 1
}

test "the handbook opens and closes" {
  tab = open_tab("/")
  tab.click("How to play")
  expect tab.count(css("dialog")) == 1
  tab.click("Back to the station")
  expect tab.count(css("dialog")) == 0
}

test "the page fits a phone or a tablet, and a toss brings the chart into view" {
  tab = open_tab("/")
  tab.resize(each(340, 760, 1120), 700)
  pick(tab, "Ceres")
  toss_and_skip(tab)
  expect not tab.overflows_horizontally(css("html"))
  expect not tab.overflows_horizontally(css(".suitcase"))
  expect tab.bounding_box(css(".chart")).y > -1.0
}

test "clicking about at random breaks nothing" {
  set_time_limit(120s)
  open_tab("/").run_random_steps(150)
}

// The comet's chart has 370 / 2.95 = 125.4 units to an AU. On day 100, Mars is at 182.4 degrees,
// and its shadow ends 1.824 AU from the sun.
test "the comet's chart has its oval, the Parasol, and shadows that move" {
  tab = open_tab("/")
  expect tab.count(css(".shadow")) == 4 and tab.count(css(".parasol")) == 0
  pick(tab, "Comet Tuppence")
  expect tab.count(css(".shadow")) == 5 and tab.count(css(".parasol")) == 1
  expect tab.attribute(css(".track.destination"), "transform")
    == "translate(-84.5,-14.9) rotate(10)"

  tab.click("Toss the suitcase")
  slide_to(tab, 100)
  corners = tab.attribute(css(".shadow:nth-child(4)"), "points") else ""
  expect is_at(read_point(corners.split(' ').list()[2]), -228.6, 9.5)
}

test "on an upright phone, the chart stays in sight above the control that's in use" {
  tab = open_tab("/")
  tab.resize(390, 760)
  tab.click("Both later")
  (chart, button) = (tab.bounding_box(css(".chart")), tab.bounding_box("Both later"))
  expect chart.y >= 0.0 and chart.y + chart.height < button.y < 760.0
}

test "the chart, the toss button and the switch fit in 1280 by 800" {
  tab = open_screen(1280, 800, each(false, true))
  (switch, help) = (tab.bounding_box(css(".extras .segmented")), tab.bounding_box("How to play"))
  for box in [tab.bounding_box(css(".stage")), tab.bounding_box("Toss the suitcase"), switch] {
    expect box.y >= 0.0 and box.y + box.height <= 800.0
  }

  expect (help.y - switch.y).abs() < 2.0 and 0.0 <= help.x - (switch.x + switch.width) < 10.0
}

test "on a phone, the chart stays in sight while the leaving day slides" {
  set_time_limit(120s)
  (width, height) = each((390, 760), (375, 553), (390, 540))
  tab = open_screen(width, height, each(false, true))
  tab.click("Both later")
  tab.focus("Leaves day slider")
  tab.press("right")
  (chart, slider) = (tab.bounding_box(css(".chart")), tab.bounding_box("Leaves day slider"))
  expect tab.value("Leaves day") == "1"
  expect chart.y >= 0.0 and chart.y + chart.height < slider.y
  expect slider.y + slider.height <= F64(height)

  // Nor do the controls that are pinned under the chart cover the slider.
  stage = tab.bounding_box(css(".stage"))
  expect stage.y + stage.height <= slider.y
}

test "on a phone, the day slider is 200 px long, and long figures in miles aren't cut off" {
  set_time_limit(120s)
  tab = open_screen(390, 800, each(false, true))
  tab.click("miles")
  pick(tab, "Lost Property")
  set_plan(tab, "300 0 0 0 0")
  expect tab.bounding_box(day_slider).width >= 200.0
  toss_and_skip(tab)
  expect tab.bounding_box(day_slider).width >= 200.0
  expect text_of(tab, ".entry, .postmark")
    == "164.7 million mi, day 1825 | 118,080 mph | Not delivered | Too far"
  for part in [
    "html",
    "dd:nth-of-type(1)",
    "dd:nth-of-type(2)",
    ".gauges",
    cells_under("Closest"),
    cells_under("Speed"),
  ] {
    expect not tab.overflows_horizontally(css(part))
  }
}

test "the day slider is 200 px long on phones, tablets and desktops" {
  set_time_limit(120s)
  (width, height, has_touch) = each(
    (320, 640, true),
    (768, 1024, true),
    (820, 1180, true),
    (844, 390, true),
    (1110, 800, false),
    (1280, 800, false),
    (1280, 800, true),
  )
  expect open_screen(width, height, has_touch).bounding_box(day_slider).width >= 200.0
}

test "at any width, the day slider is 200 px long, and the page fits" {
  set_time_limit(120s)
  tab = open_screen(320, 800, each(false, true))
  toss_and_skip(tab)
  for width in screen_widths() {
    tab.resize(width, 800)
    expect tab.bounding_box(day_slider).width >= 200.0
    expect not tab.overflows_horizontally(css("html, .transport"))
  }
}
