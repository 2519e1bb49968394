// How the page fits its screen. The scripts in test/ check what these can't see, which is the
// page's width while things are animated, and the logbook's headings.
import test_tabs { BrowserTab, css, open_tab }

import ./helpers {
  cells_under, day_slider, fields, open_screen, pick, set_plan, settings, text_of, toss_and_skip,
}

with test_tabs

// Widths from the narrowest phone up, with those on either side of each change of layout.
fn screen_widths() -> List<Int> {
  List.filled_by(36, i => 320 + 30 * i) + [344, 359, 360, 741, 768, 769, 1101, 1920]
}

test "the chart, the toss button and the switch fit in 1280 by 800" {
  tab = open_screen(1280, 800, each(false, true))
  (switch, help) = (tab.bounding_box(css(".extras .segmented")), tab.bounding_box("How to play"))
  for box in [tab.bounding_box(css(".stage")), tab.bounding_box("Toss the suitcase"), switch] {
    expect box.y >= 0.0 and box.y + box.height <= 800.0
  }

  expect (help.y - switch.y).abs() < 2.0 and 0.0 <= help.x - (switch.x + switch.width) < 10.0
}

test "the page fits a phone or a tablet, and a toss brings the chart into view" {
  tab = open_tab("/")
  tab.resize(each(340, 760, 1120), 700)
  pick(tab, "Ceres")
  toss_and_skip(tab)
  expect not tab.overflows_horizontally(css("html"))
  expect not tab.overflows_horizontally(css(".suitcase"))
  expect tab.bounding_box(css(".chart")).y > -1.0
}

test "at any width, neither the page nor the controls under the chart scroll sideways" {
  set_time_limit(120s)
  tab = open_screen(320, 800, each(false, true))
  toss_and_skip(tab)
  for width in screen_widths() {
    tab.resize(width, 800)
    expect not tab.overflows_horizontally(css("html, .transport"))
  }
}

test "on an upright phone, the chart stays in sight above the control that's in use" {
  tab = open_tab("/")
  tab.resize(390, 760)
  tab.click("Both later")
  (chart, button) = (tab.bounding_box(css(".chart")), tab.bounding_box("Both later"))
  expect chart.y >= 0.0 and chart.y + chart.height < button.y < 760.0
}

test "on a phone, the chart stays in sight while the leaving day slides" {
  set_time_limit(120s)
  (width, height) = each((390, 760), (375, 553), (390, 540))
  tab = open_screen(width, height, each(false, true))
  tab.click("Both later")
  tab.focus("Leaves day slider")
  tab.press("right")
  (chart, slider) = (tab.bounding_box(css(".chart")), tab.bounding_box("Leaves day slider"))
  expect tab.value("Leaves day") == "1"
  expect chart.y >= 0.0 and chart.y + chart.height < slider.y
  expect slider.y + slider.height <= F64(height)

  // Nor do the controls that are pinned under the chart cover the slider.
  stage = tab.bounding_box(css(".stage"))
  expect stage.y + stage.height <= slider.y
}

// This toss fills the label and the logbook with long figures.
fn set_long_figures(tab: BrowserTab) {
  tab.click("miles")
  pick(tab, "Lost Property")
  set_plan(tab, "300 0 0 0 0")
}

test "on a phone, long figures in miles aren't cut off" {
  set_time_limit(120s)
  tab = open_screen(390, 800, each(false, true))
  set_long_figures(tab)
  toss_and_skip(tab)
  expect text_of(tab, ".entry, .postmark")
    == "164.7 million mi, day 1825 | 118,080 mph | Not delivered | Too far"
  for part in [
    "html",
    "dd:nth-of-type(1)",
    "dd:nth-of-type(2)",
    ".gauges",
    cells_under("Closest"),
    cells_under("Speed"),
  ] {
    expect not tab.overflows_horizontally(css(part))
  }
}

test "the day slider is at least 200 px long on any screen, before a toss and after it" {
  set_time_limit(120s)
  tab = open_screen(320, 800, each(false, true))
  if each(false, true) { set_long_figures(tab) }
  sizes = screen_widths().map(width => (width, 800))
    + [(320, 640), (390, 800), (768, 1024), (820, 1180), (844, 390), (1110, 800), (1280, 800)]
  for is_tossed in [false, true] {
    if is_tossed { toss_and_skip(tab) }
    for (width, height) in sizes {
      tab.resize(width, height)
      expect tab.bounding_box(day_slider).width >= 200.0
    }
  }
}

// Each of these is as long as its setting can be.
const longest = "3000 -175 -80 1000 4380 800"

test "all six numbers can be read whole on a narrow phone" {
  set_time_limit(120s)
  tab = open_screen(each(320, 344), 800, has_touch: true)
  pick(tab, "Ceres")
  set_plan(tab, longest)
  expect settings(tab) == longest
  expect fields.filter(field => tab.overflows_horizontally(field)) == []
}

test "at any width, each setting's name, number and unit are whole, and clear of the others" {
  set_time_limit(120s)
  tab = open_screen(320, 800, each(false, true))
  pick(tab, "Ceres")
  set_plan(tab, longest)
  for width in screen_widths() {
    tab.resize(width, 800)
    expect not tab.overflows_horizontally(css(".suitcase :is(fieldset, .figure, .figure > *)"))
    boxes = tab.bounding_boxes(css(".figure > *, .throw-dial"))
    for i, box in boxes { expect not boxes[..i].any(other => other.overlaps(box)) }
  }
}
