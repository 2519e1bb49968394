import test_tabs { css, open_tab, wait }

import ./helpers { is_at, pick, place_of, set_plan, slide_to, text_of, toss_and_skip }
import ./parcels { Parcel }
import ./routes {
  express_route, link_to, to_mars, to_mars_early, to_mars_on_day_40, to_mercury_still_nearing,
  to_venus_a_day_late, to_venus_just_in_time, to_venus_on_day_550,
}

with test_tabs

test "the label gives the terms, and is blank until the voyage ends" {
  tab = open_tab("/")
  expect text_of(tab, ".travel-label small")
    == "at most 15.0 million km | at most 2.50 km/s | by 1460, or 650 for gold"
  toss_and_skip(tab)
  expect tab.count(css(".postmark, .mark")) == 3
  tab.click("Toss the suitcase")
  slide_to(tab, 1459)
  expect tab.count(css(".postmark, .mark")) == 0
    and tab.texts(css(".entry")).all(it => it.is_empty())
}

// voyage.tests checks this voyage's figures against a separate integration.
test "a miss records its closest approach, and the clerk says where Mars was" {
  tab = open_tab("/")
  toss_and_skip(tab)
  expect text_of(tab, ".entry") == "23.1 million km, day 940 | 1.35 km/s | Not delivered"
  expect text_of(tab, ".mark, .postmark") == "✗ | ✓ | Too far"
  expect text_of(tab, ".remark")
    == "At the closest approach, Mars was 1° ahead and 23 million km farther from the sun."
}

// This is the label for `to_mars`, whose speed of 1,953 m/s is rounded up.
const delivered = "10.4 million km, day 732 | 1.96 km/s | Day 732"

test "the arrival day is the same at every speed and frame rate" {
  (speed, frame_rate) = each(("1 mo", 4), ("4 mo", 7), ("1 yr", 60), ("3 yr", 144))
  tab = open_tab("/")
  tab.set_frame_rate(frame_rate)
  set_plan(tab, to_mars)
  tab.click(speed)
  tab.click("Toss the suitcase")
  wait(30s)
  expect text_of(tab, ".entry") == delivered and text_of(tab, ".calendar b") == "Day 732"
  expect text_of(tab, ".mark, .postmark") == "✓ | ✓ | Delivered"
}

test "new speeds, a rewind or a hidden tab on the way don't change the arrival day" {
  tab = open_tab("/")
  set_plan(tab, to_mars)
  tab.click("Toss the suitcase")
  for speed in ["3 yr", "1 mo", "1 yr"] {
    tab.click(speed)
    wait(170ms)
  }

  slide_to(tab, 55)
  tab.click("Play")
  tab.hide()
  wait(1m)
  tab.show()
  wait(3s)
  expect text_of(tab, ".entry") == delivered
}

test "each ending has its postmark" {
  (plan, marks) = each(
    (express_route(:marmalade), "✓ | ✓ | Express"),
    ("2000 -90 35 100 800", "✓ | ✗ | Too fast"),
    ("0 0 -35 0 1460", "✗ | ✗ | Scorched"),
    ("3000 0 35 0 1460", "✗ | ✗ | Lost"),
  )
  tab = open_tab("/")
  set_plan(tab, plan)
  toss_and_skip(tab)
  expect text_of(tab, ".mark, .postmark") == marks
}

test "a fast flyby before a delivery is the closest approach, but not the arrival" {
  tab = open_tab("/")
  pick(tab, "Venus")
  set_plan(tab, "500 -120 -10 100 600")
  toss_and_skip(tab)
  expect text_of(tab, ".entry") == "2.9 million km, day 994 | 1.93 km/s | Day 1030"
  expect text_of(tab, "tbody td").ends_with("| 2.9 million km | 1.93 km/s | 1030 | Use again")
  expect text_of(tab, ".stamp.delivered small") == "✓ Day 1030"
}

const on_express_day = "10.0 million km, day 650 | 0.69 km/s | Day 650 | Express"

test "a wait that has begun in time for gold ends on the express day, and so does the voyage" {
  tab = open_tab(link_to(:marmalade, to_mars_early))
  toss_and_skip(tab)
  expect text_of(tab, ".entry, .postmark") == on_express_day
  expect text_of(tab, ".calendar b, .gauge b") == "Day 650 | 10.0 million km | 0.69 km/s"
  expect text_of(tab, "tbody td")
    == "No. 1 | Express | 2350 m/s at 105° | day 0 | 29° | 17 to 1110 days | 10.0 million km | 0.69 km/s | 650 | Use again"
  expect text_of(tab, ".stamp.express small") == "★ Day 650"
  expect text_of(tab, ".remark").ends_with("That was quick enough for a gold stamp.")

  // On day 650, Mars has come round to 130 + 650 * 360 / 687.2 = 110.5 degrees.
  expect is_at(place_of(tab, ".world.mars"), -101.4, -270.8) and tab.count(css(".fireworks")) == 1
  expect tab.attribute(css(".gauge:first-child polyline"), "points")?.split(' ').list().size == 651
  slide_to(tab, 675)
  expect text_of(tab, ".calendar b") == "Day 650"
  slide_to(tab, 600)
  expect text_of(tab, ".gauge b") == "11.1 million km | 0.54 km/s"

  tab.click("How to play")
  expect tab.has_text(css("dialog"), "A wait that has begun by that day ends on it at the latest.")
}

test "a wait ends on the express day at every playback speed" {
  tab = open_tab("/")
  tab.set_frame_rate(7)
  set_plan(tab, to_mars_early)
  tab.click(each("1 mo", "4 mo", "1 yr", "3 yr"))
  tab.click("Toss the suitcase")
  wait(30s)
  expect text_of(tab, ".entry, .postmark") == on_express_day
  expect text_of(tab, ".calendar b") == "Day 650"
}

test "the express day is the last on which being close and gentle earns gold" {
  (parcel, route, expected) = each(
    (Parcel.ice, to_venus_just_in_time, "8.3 million km, day 270 | 1.98 km/s | Day 270 | Express"),
    (Parcel.ice, to_venus_a_day_late, "4.4 million km, day 313 | 0.92 km/s | Day 313 | Delivered"),
    (
      Parcel.sun_hat,
      to_mercury_still_nearing,
      "0.7 million km, day 600 | 0.96 km/s | Day 600 | Express",
    ),
    // This has stopped drawing nearer by its express day.
    (
      Parcel.marmalade,
      express_route(:marmalade),
      "8.3 million km, day 638 | 0.67 km/s | Day 638 | Express",
    ),
  )
  tab = open_tab(link_to(parcel, route))
  toss_and_skip(tab)
  expect text_of(tab, ".entry, .postmark") == expected
}

test "a route that misses on day 0 is delivered after a wait, at every speed and after a skip" {
  tab = open_tab("/?toss=marmalade_500_30_35_20_600")
  toss_and_skip(tab)
  expect text_of(tab, ".entry, .postmark")
    == "25.9 million km, day 1195 | 2.21 km/s | Not delivered | Too far"

  tab.visit(link_to(:marmalade, to_mars_on_day_40))
  tab.set_frame_rate(4)
  tab.click("Toss the suitcase")
  tab.click(each("1 mo", "4 mo", "1 yr", "3 yr", "Skip to the end"))
  wait(30s)
  expect text_of(tab, ".entry, .postmark")
    == "9.3 million km, day 769 | 2.26 km/s | Day 769 | Delivered"
  expect text_of(tab, ".calendar b, .gauge b") == "Day 769 | 9.3 million km | 2.26 km/s"
}

test "waiting uses up the calendar, so a short flight can be too late for gold" {
  tab = open_tab(link_to(:ice, to_venus_on_day_550))
  expect tab.texts(css(".pin")).has("opens") and not tab.texts(css(".pin")).has("folds")
  toss_and_skip(tab)
  expect text_of(tab, ".entry").starts_with("8.6 million km, day 811 |")
  expect text_of(tab, ".postmark") == "Delivered"
    and text_of(tab, ".stamp.delivered small") == "✓ Day 811"
}

// Venus passes within 42 million km of the station on day 761. On day 800, the station is at
// 800 * 360 / 365.26 = 68.5 degrees, and Venus is at 250 + 800 * 360 / 224.55 = 92.6.
test "a pass before the leaving day doesn't count" {
  tab = open_tab("/?toss=ice_0_0_0_0_0_800")
  toss_and_skip(tab)
  expect text_of(tab, ".entry, .postmark")
    == "67.4 million km, day 800 | 14.48 km/s | Not delivered | Too far"
  expect text_of(tab, ".remark")
    == "At the closest approach, Venus was 24° ahead and 41 million km nearer to the sun."
  expect is_at(place_of(tab, ".pin.closest"), 104.4, -264.8)
}
