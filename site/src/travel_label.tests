import test_tabs { css, open_tab, wait }

import ./helpers { pick, set_plan, text_of, to_mars, to_mars_express, toss_and_skip }

with test_tabs

test "the label gives the terms, and is blank until the voyage ends" {
  tab = open_tab("/")
  expect text_of(tab, ".travel-label small")
    == "at most 15.0 million km | at most 2.50 km/s | by 1460, or 650 for gold"
  toss_and_skip(tab)
  expect tab.count(css(".postmark, .mark")) == 3
  tab.click("Toss the suitcase")
  tab.type("Day of the voyage", "1459")
  expect tab.count(css(".postmark, .mark")) == 0
    and tab.texts(css(".entry")).all(it => it.is_empty())
}

// voyage.tests checks the figures of these two voyages against a separate integration.
test "a miss records its closest approach, and the clerk says where Mars was" {
  tab = open_tab("/")
  toss_and_skip(tab)
  expect text_of(tab, ".entry") == "23.1 million km, day 940 | 1.35 km/s | Not delivered"
  expect text_of(tab, ".mark, .postmark") == "✗ | ✓ | Too far"
  expect text_of(tab, ".remark")
    == "At the closest approach, Mars was 1° ahead and 23 million km farther from the sun."
}

// The distance is a hair over 3 million km, and is rounded up.
const delivered = "3.1 million km, day 762 | 0.83 km/s | Day 762"

test "the arrival day is the same at every speed and frame rate" {
  (speed, frame_rate) = each(("1 mo", 4), ("4 mo", 7), ("1 yr", 60), ("3 yr", 144))
  tab = open_tab("/")
  tab.set_frame_rate(frame_rate)
  set_plan(tab, to_mars)
  tab.click(speed)
  tab.click("Toss the suitcase")
  wait(30s)
  expect text_of(tab, ".entry") == delivered and text_of(tab, ".calendar b") == "Day 762"
  expect text_of(tab, ".mark, .postmark") == "✓ | ✓ | Delivered"
}

test "nor is it changed by new speeds, a rewind or a hidden tab on the way" {
  tab = open_tab("/")
  set_plan(tab, to_mars)
  tab.click("Toss the suitcase")
  for speed in ["3 yr", "1 mo", "1 yr"] {
    tab.click(speed)
    wait(170ms)
  }

  tab.type("Day of the voyage", "55")
  tab.click("Play")
  tab.hide()
  wait(1m)
  tab.show()
  wait(3s)
  expect text_of(tab, ".entry") == delivered
}

test "each ending has its postmark" {
  (plan, marks) = each(
    (to_mars_express, "✓ | ✓ | Express"),
    ("2000 -90 35 100 800", "✓ | ✗ | Too fast"),
    ("0 0 -35 0 1460", "✗ | ✗ | Scorched"),
    ("3000 0 35 0 1460", "✗ | ✗ | Lost"),
  )
  tab = open_tab("/")
  set_plan(tab, plan)
  toss_and_skip(tab)
  expect text_of(tab, ".mark, .postmark") == marks
}

test "a fast flyby before a delivery is the closest approach, but not the arrival" {
  tab = open_tab("/")
  pick(tab, "Venus")
  set_plan(tab, "500 -120 -10 100 600")
  toss_and_skip(tab)
  expect text_of(tab, ".entry") == "2.9 million km, day 994 | 1.93 km/s | Day 1030"
  expect text_of(tab, "tbody td").ends_with("| 2.9 million km | 1.93 km/s | 1030 | Use again")
  expect text_of(tab, ".stamp.delivered small") == "✓ Day 1030"
}

test "a parcel that's close and gentle in time for gold can still be handed over too late" {
  tab = open_tab("/?toss=marmalade_2350_105_29_17_1110")
  toss_and_skip(tab)
  tab.type("Day of the voyage", "600")
  expect text_of(tab, ".gauge b") == "11.1 million km | 0.54 km/s"
  expect text_of(tab, ".entry, .postmark")
    == "9.9 million km, day 675 | 0.79 km/s | Day 675 | Delivered"
  tab.click("How to play")
  expect tab.has_text(css("dialog"), "it's the day of the handover that counts for gold")
}
