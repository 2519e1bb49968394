import test_tabs { css, open_tab }

import ./helpers { cells, enter, pick, set_plan, settings, text_of, toss_and_skip }
import ./routes { express_route, to_mars, to_mars_on_day_40 }

with test_tabs

test "each parcel has its own address, terms and settings" {
  tab = open_tab("/")
  enter(tab, "Tilt", "10")
  toss_and_skip(tab)
  pick(tab, "Ceres")
  expect settings(tab) == "500 0 35 20 2000" and tab.value("Folding slider") == "2000"
  expect tab.has_text(css(".address"), "The Misses Piazzi") and tab.is_visible("at most 1.50 km/s")
  expect tab.count(css(".postmark, .near-miss, .trail, .gauges")) == 0
  pick(tab, "Mars")
  expect settings(tab) == "500 30 10 20 520"
}

test "a stamp keeps the earliest delivery, and a reload keeps it and the last toss's settings" {
  tab = open_tab("/")
  for (plan, stamp) in [
    (to_mars, "✓ Day 732"),
    (express_route(:marmalade), "★ Day 638"),
    (to_mars, "★ Day 638"),
    ("0 0 0 0 0", "★ Day 638"),
  ] {
    set_plan(tab, plan)
    toss_and_skip(tab)
    tab.reload()
    expect text_of(tab, ".stamp:not(.waiting) small") == stamp and settings(tab) == plan
  }
}

test "a stamp keeps the earliest day of the calendar, and not the shortest flight" {
  tab = open_tab("/")
  for plan in [to_mars, to_mars_on_day_40] {
    set_plan(tab, plan)
    toss_and_skip(tab)
  }

  // The second flew for only 729 days.
  expect cells(tab, ["Day"]) == "769 | 732"
  expect text_of(tab, ".stamp.delivered small") == "✓ Day 732"
}
