import test_tabs { BrowserTab, css, open_tab, wait }

import ./helpers { enter, is_at, place_of, read_point, set_plan, text_of, to_mars, toss_and_skip }

with test_tabs

fn day(tab: BrowserTab) -> Int {
  text_of(tab, ".calendar b").strip_prefix("Day ")?.to_int() else panic("no day is shown")
}

test "the suitcase is locked from the toss until the voyage ends, even while it's paused" {
  tab = open_tab("/")
  controls = [
    "Strength", "Tilt slider", "Folding slider", "Both later", "Leaves day", "Leaves day slider",
  ]
  tab.click("Toss the suitcase")
  tab.click("Pause")
  expect controls.all(it => tab.is_disabled(it)) and tab.is_disabled("Locked, and in flight")
  tab.click("Skip to the end")
  expect not controls.any(it => tab.is_disabled(it)) and day(tab) == 1460
}

test "each speed plays as many days in a second as it says" {
  (speed, days) = each(("1 mo", 30), ("4 mo", 120), ("1 yr", 365), ("3 yr", 1095))
  tab = open_tab("/")
  tab.click(speed)
  tab.click("Toss the suitcase")
  wait(1s)
  expect days * 95 / 100 <= day(tab) <= days
}

test "a pause holds the day, and Play goes on from it" {
  tab = open_tab("/")
  tab.click("Toss the suitcase")
  wait(500ms)
  tab.click("Pause")
  paused_on = day(tab)
  wait(1s)
  expect day(tab) == paused_on
  tab.click("Play")
  wait(100ms)
  expect paused_on < day(tab) <= paused_on + 12
}

test "Play starts a finished voyage over, and a change of plan goes back to the station" {
  tab = open_tab("/")
  toss_and_skip(tab)
  tab.click("Play")
  wait(100ms)
  expect 0 < day(tab) <= 12 and tab.count(css(".pencil")) == 0
  enter(tab, "Tilt", "30")
  wait(100ms)
  expect day(tab) == 0 and tab.count(css(".pencil")) == 1
}

// On day 300, Mars has come round to 130 + 300 * 360 / 687.2 = 287.2 degrees.
test "the chart shows the suitcase, its trail and the worlds on the chosen day" {
  tab = open_tab("/")
  tab.click("Toss the suitcase")
  tab.type("Day of the voyage", "300")
  expect is_at(place_of(tab, ".traveler"), -150.6, 209.8)
  expect is_at(place_of(tab, ".world.mars"), 85.3, 276.3)
  expect tab.attribute(css(".traveler .craft.sunlit"), "transform") == "rotate(-35)"
  head = tab.attribute(css(".trail polyline:last-child"), "points") else ""
  expect is_at(read_point(head.cut_last(' ').1 else ""), -150.6, 209.8)
  expect tab.is_visible("0.8 years")
}

test "the chart says when there's no push, and why" {
  tab = open_tab("/")
  tab.click("Toss the suitcase")
  for (when, words) in [
    (19, "Folded, no push"), (20, "Sailing"), (170, "In shadow, no push"), (520, "Folded, no push"),
  ] {
    tab.type("Day of the voyage", "{when}")
    expect text_of(tab, ".light-now") == words
  }
}

// On day 940 the suitcase is 1.3714 AU out at 261.52 degrees, and Mars is at 262.44.
test "a miss stays marked on the chart while the next toss is planned" {
  tab = open_tab("/")
  toss_and_skip(tab)
  set_plan(tab, to_mars)
  expect is_at(place_of(tab, ".pin.closest"), -38.4, 257.4)
  expect is_at(place_of(tab, ".near-miss .ghost"), -38.0, 286.7)
  expect tab.count(css(".fireworks")) == 0

  toss_and_skip(tab)
  expect tab.count(css(".near-miss")) == 0 and tab.count(css(".fireworks")) == 1
}

test "the ring round Mars is 15 million km in radius" {
  tab = open_tab("/")
  expect place_of(tab, ".doorstep") == place_of(tab, ".world.mars")
  expect (tab.attribute(css(".doorstep"), "r") else "").starts_with("19.0")
}

test "the pencil line and the trail both color the one crossing of the Earth's shadow" {
  tab = open_tab("/")
  penciled = tab.attribute(css(".pencil .shadowed"), "points")
  toss_and_skip(tab)
  expect penciled is not none and tab.attribute(css(".trail .shadowed"), "points") == penciled
}

test "a toss and its replay start on the leaving day, and the timer counts from there" {
  tab = open_tab("/?toss=marmalade_500_30_35_20_600_40")
  tab.click("Toss the suitcase")
  expect day(tab) == 40 and place_of(tab, ".traveler") == place_of(tab, ".world.station")
  for (when, words) in [
    (59, "Folded, no push"), (60, "Sailing"), (639, "Sailing"), (640, "Folded, no push"),
  ] {
    tab.type("Day of the voyage", "{when}")
    expect day(tab) == when and text_of(tab, ".light-now") == words
    head = tab.attribute(css(".trail polyline:last-child"), "points") else ""
    expect read_point(head.cut_last(' ').1 else "") == place_of(tab, ".traveler")
  }

  expect tab.attribute("Day of the voyage", "min") == "40"
  tab.click("Skip to the end")
  expect place_of(tab, ".fireworks") == place_of(tab, ".traveler")
  tab.click("Play")
  expect day(tab) == 40
}
