import test_tabs { BrowserTab, css, open_tab, wait }

import ./helpers {
  cells, cells_under, enter, pick, set_plan, settings, slide_to, text_of, toss_and_skip,
}
import ./routes { express_route, link_to, to_mars_later }

with test_tabs

fn pressed(tab: BrowserTab) -> Text { text_of(tab, ".extras [aria-pressed=true]") }

fn open_in_miles() -> BrowserTab {
  tab = open_tab("/")
  tab.click("miles")
  tab
}

test "the switch rewrites the label and an old row, and switching back restores them" {
  tab = open_tab("/")
  set_plan(tab, to_mars_later)
  toss_and_skip(tab)
  expect pressed(tab) == "km"
  expect text_of(tab, ".entry, .postmark")
    == "5.8 million km, day 422 | 2.39 km/s | Day 422 | Express"

  before = tab.screen()
  tab.click("miles")
  expect pressed(tab) == "miles" and text_of(tab, ".stamp.express small") == "★ Day 422"
  expect text_of(tab, ".entry, .postmark")
    == "3.6 million mi, day 422 | 5,340 mph | Day 422 | Express"
  expect text_of(tab, "tbody td")
    == "No. 1 | Express | 3000 m/s at 30° | day 190 | 50° | 110 to 390 days | 3.6 million mi | 5,340 mph | 422 | Use again"

  tab.click("km")
  expect tab.screen() == before
}

test "one choice puts every parcel's limits in miles" {
  tab = open_in_miles()
  for (world, miles, mph) in [
    ("Mars", "9.3", "5,590"),
    ("Venus", "6.2", "4,470"),
    ("Mercury", "3.7", "6,710"),
    ("Lost Property", "4.9", "3,350"),
    ("Comet Tuppence", "9.3", "4,470"),
    ("Ceres", "12.4", "3,350"),
  ] {
    pick(tab, world)
    expect tab.texts(css(".travel-label small"))[..2].join(" | ")
      == "at most {miles} million mi | at most {mph} mph"
  }
}

// The limit is 4.971 million miles. The first toss comes within 4.936, and the second 4.996.
test "a pass at the edge of a limit reads as it was judged, on the label, gauges and logbook" {
  (plan, day, miles, mark) = each(
    ("3000 5 -8 234 545", 564, "4.9 million mi", "✓"),
    ("2979 5 -8 223 620", 557, "5.0 million mi", "✗"),
  )
  tab = open_in_miles()
  pick(tab, "Lost Property")
  set_plan(tab, plan)
  toss_and_skip(tab)
  slide_to(tab, day)
  expect tab.is_visible("at most 4.9 million mi") and tab.texts(css(".mark"))[0] == mark
  expect tab.texts(css(".entry"))[0] == "{miles}, day {day}"
  expect text_of(tab, ".gauge:first-child b, {cells_under("Closest")}") == "{miles} | {miles}"
}

test "a change of units in flight rewrites the gauges, and the flight goes on as it was" {
  tab = open_tab("/")
  tab.set_frame_rate(8)
  set_plan(tab, to_mars_later)
  tab.click("Toss the suitcase")
  slide_to(tab, 380)
  expect text_of(tab, ".gauge b") == "11.3 million km | 2.93 km/s"

  tab.click("miles")
  wait(1s)
  expect text_of(tab, ".calendar b, .gauge b") == "Day 380 | 7.0 million mi | 6,550 mph"
  expect tab.is_disabled("Tilt") and tab.texts(css(".entry")).all(it => it.is_empty())

  tab.click("Play")
  for unit in ["km", "miles"] { tab.click(unit) }
  wait(1s)
  expect text_of(tab, ".calendar b, .postmark") == "Day 422 | Express"
  expect cells(tab, ["Toss"]) == "No. 1"
}

test "the clerk speaks in miles, but gives a throw in m/s" {
  tab = open_in_miles()
  pick(tab, "Venus")
  set_plan(tab, "1500 150 -35 40 200")
  toss_and_skip(tab)
  expect text_of(tab, ".entry, .postmark")
    == "7.1 million mi, day 318 | 4,340 mph | Not delivered | Too far"
  expect text_of(tab, ".remark")
    == "At the closest approach, Venus was 2° behind and 7 million mi nearer to the sun."

  pick(tab, "Mars")
  toss_and_skip(tab)
  tab.click("Ask for a tip")
  for (unit, words) in [("km", "23 million km"), ("miles", "14 million mi")] {
    tab.click(unit)
    expect text_of(tab, ".remark, .tip")
      == "At the closest approach, Mars was 1° ahead and {words} farther from the sun. | Try a throw of 1250 m/s."
  }
}

test "a reload keeps the choice of units, and a link neither carries it nor changes it" {
  address = link_to(:comb, express_route(:comb))
  tab = open_in_miles()
  tab.reload()
  expect pressed(tab) == "miles"
  tab.visit(address)
  toss_and_skip(tab)
  expect text_of(tab, ".entry, .postmark")
    == "7.8 million mi, day 609 | 1,330 mph | Day 609 | Express"
  tab.click("Copy a link")
  expect tab.copied() == "https://page.test{address}"

  friend = open_tab(address, browser: "friend")
  toss_and_skip(friend)
  expect text_of(friend, ".entry") == "12.6 million km, day 609 | 0.60 km/s | Day 609"
  for key in ["histories", "suitcases"] {
    expect tab.stored(:local, key) is some(saved) and friend.stored(:local, key) == saved
  }
}

test "a change of units saves nothing else, and leaves a look where it is" {
  tab = open_tab("/")
  set_plan(tab, to_mars_later)
  toss_and_skip(tab)
  enter(tab, "Tilt", "40")
  slide_to(tab, 300)
  saved = ["histories", "suitcases"].map(key => tab.stored(:local, key))
  tab.click("miles")
  expect ["histories", "suitcases"].map(key => tab.stored(:local, key)) == saved
  expect text_of(tab, ".calendar b") == "Day 300" and settings(tab) == "3000 30 40 110 390 190"
}

test "open tabs share the latest choice of units, and another tab's toss doesn't undo it" {
  (first, second) = (open_tab("/"), open_tab("/"))
  second.click("Toss the suitcase")
  first.click("miles")
  second.click("Skip to the end")
  expect [first, second, open_tab("/")].map(pressed) == ["miles", "miles", "miles"]
  second.click("km")
  expect [first, second, open_tab("/")].map(pressed) == ["km", "km", "km"]
}

test "the switch works by keyboard, and the shortcuts still work from it" {
  tab = open_tab("/")
  tab.focus("How to play")
  tab.press("shift+tab")
  tab.press("space")
  expect pressed(tab) == "miles"
  tab.press("shift+tab")
  tab.press("enter")
  expect pressed(tab) == "km"
  tab.press("t")
  expect tab.is_visible("Locked, and in flight")
}

test "the switch works when the browser can't save it" {
  tab = open_tab("/")
  tab.set_storage_full(true)
  tab.click("miles")
  expect pressed(tab) == "miles" and tab.is_visible("at most 5,590 mph")
}

test "a saved choice of units that can't be read means kilometers, and costs nothing else" {
  tab = open_in_miles()
  set_plan(tab, to_mars_later)
  toss_and_skip(tab)
  tab.store(:local, "unit", each("\"furlongs\"", "[1, 2"))
  tab.reload()
  expect pressed(tab) == "km" and settings(tab) == to_mars_later
  expect text_of(tab, ".stamp.express small") == "★ Day 422" and tab.count(css(".warning")) == 0
}
