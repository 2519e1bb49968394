import test_tabs { BrowserTab, css, open_tab, wait }

import ./helpers {
  day_slider, enter, is_at, pick, place_of, read_point, set_plan, settings, slide_to, text_of,
  toss_and_skip,
}
import ./routes { from_the_shade, into_the_sun, link_to, to_mars, to_mars_on_day_40 }

with test_tabs

fn day(tab: BrowserTab) -> Int {
  text_of(tab, ".calendar b").strip_prefix("Day ")?.to_int() else panic("no day is shown")
}

test "the suitcase is locked from the toss until the voyage ends, even while it's paused" {
  tab = open_tab("/")
  controls = [
    "Strength", "Tilt slider", "Folding slider", "Both later", "Leaves day", "Leaves day slider",
  ]
  tab.click("Toss the suitcase")
  tab.click("Pause")
  expect controls.all(it => tab.is_disabled(it)) and tab.is_disabled("Locked, and in flight")
  tab.click("Skip to the end")
  expect not controls.any(it => tab.is_disabled(it)) and day(tab) == 1460
}

test "each speed plays as many days in a second as it says" {
  (speed, days) = each(("1 mo", 30), ("4 mo", 120), ("1 yr", 365), ("3 yr", 1095))
  tab = open_tab("/")
  tab.click(speed)
  tab.click("Toss the suitcase")
  wait(1s)
  expect days * 95 / 100 <= day(tab) <= days
}

test "a pause holds the day, and Play goes on from it" {
  tab = open_tab("/")
  tab.click("Toss the suitcase")
  wait(500ms)
  tab.click("Pause")
  paused_on = day(tab)
  wait(1s)
  expect day(tab) == paused_on
  tab.click("Play")
  wait(100ms)
  expect paused_on < day(tab) <= paused_on + 12
}

test "Play starts a finished voyage over, and a change of plan goes back to the station" {
  tab = open_tab("/")
  toss_and_skip(tab)
  tab.click("Play")
  wait(100ms)
  expect 0 < day(tab) <= 12 and tab.count(css(".pencil")) == 0
  enter(tab, "Tilt", "30")
  wait(100ms)
  expect day(tab) == 0 and tab.count(css(".pencil")) == 1
}

// On day 300, Mars has come round to 130 + 300 * 360 / 687.2 = 287.2 degrees.
test "the chart shows the suitcase, its trail and the worlds on the chosen day" {
  tab = open_tab("/")
  tab.click("Toss the suitcase")
  slide_to(tab, 300)
  expect is_at(place_of(tab, ".traveler"), -150.6, 209.8)
  expect is_at(place_of(tab, ".world.mars"), 85.3, 276.3)
  expect tab.attribute(css(".traveler .craft.sunlit"), "transform") == "rotate(-35)"
  head = tab.attribute(css(".trail polyline:last-child"), "points") else ""
  expect is_at(read_point(head.cut_last(' ').1 else ""), -150.6, 209.8)
  expect tab.is_visible("0.8 years")
}

test "the chart says when there's no push, and why" {
  tab = open_tab("/")
  tab.click("Toss the suitcase")
  for (when, words) in [
    (19, "Folded, no push"), (20, "Sailing"), (170, "In shadow, no push"), (520, "Folded, no push"),
  ] {
    slide_to(tab, when)
    expect text_of(tab, ".light-now") == words
  }
}

// On day 940 the suitcase is 1.3714 AU out at 261.52 degrees, and Mars is at 262.44.
test "a miss stays marked on the chart while the next toss is planned" {
  tab = open_tab("/")
  toss_and_skip(tab)
  set_plan(tab, to_mars)
  expect is_at(place_of(tab, ".pin.closest"), -38.4, 257.4)
  expect is_at(place_of(tab, ".near-miss .ghost"), -38.0, 286.7)
  expect tab.count(css(".fireworks")) == 0

  toss_and_skip(tab)
  expect tab.count(css(".near-miss")) == 0 and tab.count(css(".fireworks")) == 1
}

test "the ring round Mars is 15 million km in radius" {
  tab = open_tab("/")
  expect place_of(tab, ".doorstep") == place_of(tab, ".world.mars")
  expect (tab.attribute(css(".doorstep"), "r") else "").starts_with("19.0")
}

test "the pencil line and the trail both color the one crossing of the Earth's shadow" {
  tab = open_tab("/")
  penciled = tab.attribute(css(".pencil .shadowed"), "points")
  toss_and_skip(tab)
  expect penciled is not none and tab.attribute(css(".trail .shadowed"), "points") == penciled
}

test "a toss and its replay start on the leaving day, and the timer counts from there" {
  tab = open_tab(link_to(:marmalade, to_mars_on_day_40))
  tab.click("Toss the suitcase")
  expect day(tab) == 40 and place_of(tab, ".traveler") == place_of(tab, ".world.station")
  for (when, words) in [
    (59, "Folded, no push"), (60, "Sailing"), (639, "Sailing"), (640, "Folded, no push"),
  ] {
    slide_to(tab, when)
    expect day(tab) == when and text_of(tab, ".light-now") == words
    head = tab.attribute(css(".trail polyline:last-child"), "points") else ""
    expect read_point(head.cut_last(' ').1 else "") == place_of(tab, ".traveler")
  }

  expect tab.attribute(day_slider, "min") == "40"
  tab.click("Skip to the end")
  expect place_of(tab, ".fireworks") == place_of(tab, ".traveler")
  tab.click("Play")
  expect day(tab) == 40
}

// The day slider's lowest day, its day and its highest.
fn slider(tab: BrowserTab) -> Text {
  limits = ["min", "max"].map(name => tab.attribute(day_slider, name) else "")
  "{limits[0]} {tab.value(day_slider)} {limits[1]}"
}

// The ring round Mars is 19 units in radius.
fn is_in_ring(tab: BrowserTab) -> Bool {
  (place_of(tab, ".sketch") - place_of(tab, ".doorstep")).length() < 19.0
}

// Where the suitcase, Mars, the station, the ring and a shadow are, and what light the sail has.
fn scene(tab: BrowserTab, suitcase: Str) -> List<Text?> {
  [suitcase, "{suitcase} .craft", ".world.mars", ".world.station", ".doorstep"].map(
    it => tab.attribute(css(it), "transform")
  ) + [tab.attribute(css(".shadow:nth-child(3)"), "points"), text_of(tab, ".light-now")]
}

test "looking ahead finds a window and records nothing, and the toss ends just where it looked" {
  tab = open_tab("/")
  set_plan(tab, "500 30 35 20 600")
  slide_to(tab, 729)
  expect not is_in_ring(tab) and tab.is_visible("Looking ahead")
  enter(tab, "Leaves day", "40")
  expect day(tab) == 769 and is_in_ring(tab)

  (looked, saved) = (scene(tab, ".sketch"), tab.stored(:local, "suitcases"))
  for when in [1460, 769] {
    slide_to(tab, when)
    expect day(tab) == when and tab.texts(css(".entry")).all(it => it.is_empty())
    expect tab.count(css(".postmark, .stamp:not(.waiting), .gauges, .fireworks, .traveler")) == 0
    expect tab.has_text(css(".logbook"), "will be kept here")
  }

  expect settings(tab) == to_mars_on_day_40 and tab.stored(:local, "suitcases") == saved
  expect tab.stored(:local, "histories") is none and tab.count(css(".penciled")) == 1

  tab.click("Toss the suitcase")
  expect day(tab) == 40 and tab.count(css(".sketch, .penciled")) == 0
  wait(10s)
  expect day(tab) == 769 and scene(tab, ".traveler") == looked
}

test "a toss that leaves under the Parasol is in shadow, both looking ahead and in flight" {
  tab = open_tab(link_to(:comb, from_the_shade))
  for is_tossed in [false, true] {
    if is_tossed { tab.click("Toss the suitcase") }
    expect day(tab) == 183 and text_of(tab, ".light-now") == "In shadow, no push"
    for when in 184..=229 {
      slide_to(tab, when)
      expect text_of(tab, ".light-now") == if when < 229 { "In shadow, no push" } else { "Sailing" }
    }

    slide_to(tab, 683)
    expect text_of(tab, ".light-now") == "Folded, no push"
  }
}

test "the look stops at the line's end, and stays as far ahead until another parcel is picked" {
  tab = open_tab(link_to(:sun_hat, into_the_sun))

  // This moves the test to Chromium, whose slider would drop a day that was set before its limits.
  _ = tab.bounding_box(day_slider)
  expect slider(tab) == "100 100 802"
  slide_to(tab, 802)
  expect place_of(tab, ".sketch") == place_of(tab, ".pin.scorched")
  enter(tab, "Leaves day", "800")
  expect day(tab) == 1095 and slider(tab) == "800 1095 1095"
  enter(tab, "Leaves day", "100")
  expect day(tab) == 802 and slider(tab) == "100 802 802"
  pick(tab, "Mercury")
  expect day(tab) == 802
  pick(tab, "Mars")
  expect day(tab) == 0 and slider(tab) == "0 0 1460"
  pick(tab, "Mercury")
  expect day(tab) == 100 and slider(tab) == "100 100 802"
}

test "the look survives a toss, and goes back to the leaving day with a link or a reload" {
  address = link_to(:marmalade, to_mars_on_day_40)
  tab = open_tab(address)
  slide_to(tab, 340)
  toss_and_skip(tab)
  slide_to(tab, 100)
  expect slider(tab) == "40 100 1460" and tab.count(css(".sketch")) == 0
  enter(tab, "Tilt", "34")
  expect day(tab) == 340
  if each(true, false) { tab.reload() } else { tab.visit(address) }
  expect day(tab) == 40 and tab.is_visible("At the station")
}

test "after a toss, looking leaves its papers alone, and Play and Skip go back to it" {
  tab = open_tab(link_to(:marmalade, to_mars_on_day_40))
  toss_and_skip(tab)
  papers = ".entry, .postmark, .stamp small, tbody td, .remark"
  (before, earned) = (text_of(tab, papers), tab.stored(:local, "histories"))
  enter(tab, "Leaves day", "300")
  slide_to(tab, 769)
  expect text_of(tab, papers) == before and tab.stored(:local, "histories") == earned
  expect text_of(tab, ".gauge b") == "last toss | last toss"
  expect tab.count(css(".gauge circle, .fireworks, .traveler")) == 0

  (button, expected) = each(("Play", "40 40 1460"), ("Skip to the end", "40 769 1460"))
  tab.click(button)
  expect slider(tab) == expected and tab.count(css(".traveler")) == 1
  expect settings(tab) == "500 30 35 20 600 300"
}
