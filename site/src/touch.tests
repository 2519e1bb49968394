import test_tabs { BrowserTab, css }

import ./helpers { cells, cells_under, day_slider, fields, open_screen, settings, text_of }
import ./routes { link_to, to_mars_later }

with test_tabs

fn open_phone(route: Str) -> BrowserTab {
  tab = open_screen(390, 800, has_touch: true)
  tab.visit(link_to(:marmalade, route))
  tab.click(css(".toast button"))
  tab
}

// Scrolls until the control is clear of the chart, with room to swipe either way. The day slider
// is pinned with the chart, so it's always in reach.
fn reach(tab: BrowserTab, control: Str) {
  box = tab.bounding_box(if control == day_slider { "Tilt slider" } else { control })
  tab.scroll_by(css(".chart"), 0.0, box.y - 600.0)
}

// Swipes from `x` pixels along a slider, and returns how far down the page that scrolled. Only its
// sign can be relied on, since Chromium smooths a scroll by when each move arrives.
fn swipe(tab: BrowserTab, slider: Str, x: F64, right: F64, up: F64) -> F64 {
  reach(tab, slider)
  before = tab.bounding_box(css("h1")).y
  y = tab.bounding_box(slider).height / 2.0
  tab.finger_down(slider, x, y)
  tab.finger_move(slider, x + right, y - up)
  tab.finger_up()
  before - tab.bounding_box(css("h1")).y
}

// How far along a slider the middle of its thumb is, at that value. A thumb is 16 px wide.
fn place_on(tab: BrowserTab, slider: Str, value: Str) -> F64 {
  [low, high, at] = [
    tab.attribute(slider, "min"),
    tab.attribute(slider, "max"),
    some(value),
  ].filter_map(it => it?.to_float()) else panic("that isn't a slider")
  8.0 + (tab.bounding_box(slider).width - 16.0) * (at - low) / (high - low)
}

fn thumb(tab: BrowserTab, slider: Str) -> F64 { place_on(tab, slider, tab.value(slider)) }

fn drag_thumb(tab: BrowserTab, slider: Str, to: Str) {
  from = thumb(tab, slider)
  expect swipe(tab, slider, from, place_on(tab, slider, to) - from, up: 0.0) == 0.0
}

fn tap_toss_and_skip(tab: BrowserTab) {
  tab.tap("Toss the suitcase")
  tab.tap("Skip to the end")
}

const sliders = [
  "Leaves day slider", "Strength slider", "Direction slider", "Tilt slider", "Opening slider",
  "Folding slider", day_slider,
]

test "a swipe up from the middle of each slider scrolls, and the toss is still Express" {
  set_time_limit(120s)
  tab = open_phone(to_mars_later)
  for slider in sliders {
    expect swipe(tab, slider, tab.bounding_box(slider).width / 2.0, right: 0.0, up: 150.0) > 0.0
  }

  expect settings(tab) == to_mars_later
  tab.reload()
  expect settings(tab) == to_mars_later
  tap_toss_and_skip(tab)
  expect text_of(tab, ".entry, .postmark")
    == "5.8 million km, day 422 | 2.39 km/s | Day 422 | Express"
}

test "a swipe up from a thumb scrolls even if it drifts, and a sideways drag sets it" {
  set_time_limit(120s)
  tab = open_phone(to_mars_later)
  slider = "Leaves day slider"
  expect swipe(tab, slider, thumb(tab, slider) + 5.0, right: 6.0, up: 200.0) > 0.0
  expect settings(tab) == to_mars_later
  drag_thumb(tab, slider, to: "800")
  expect settings(tab) == "3000 30 50 110 390 800"
}

// All that the page says and its controls hold, the end of its pencil line, and what it has saved.
fn everything(tab: BrowserTab) -> (Text, Text?, Text?) {
  (
    tab.screen(),
    tab.attribute(css(".pencil polyline:last-of-type"), "points"),
    tab.stored(:local, "suitcases"),
  )
}

test "a swipe up or down from anywhere on any slider scrolls, and changes nothing" {
  set_time_limit(120s)
  tab = open_phone(to_mars_later)
  expect tab.count(css("input[type=range]")) == sliders.size
  slider = each(sliders)
  before = everything(tab)
  box = tab.bounding_box(slider)
  for x in [2.0, thumb(tab, slider) + 5.0, box.width - 2.0] {
    // A slanting swipe goes toward the middle, to stay on the screen.
    inward = if box.x + x < 195.0 { 1.0 } else { -1.0 }
    for (right, up) in [(0.0, 150.0), (125.0 * inward, 150.0), (30.0 * inward, -150.0)] {
      expect swipe(tab, slider, x, right, up) * up > 0.0
      expect everything(tab) == before
    }

    // This is too short for the page to move, like the touch that stops it from coasting.
    _ = swipe(tab, slider, x, right: 1.0, up: 6.0)
    expect everything(tab) == before
  }
}

test "a swipe from the day slider doesn't end a flight" {
  set_time_limit(120s)
  tab = open_phone(to_mars_later)
  tab.tap("Toss the suitcase")
  tab.tap("Pause")
  before = tab.screen()
  end = tab.bounding_box(day_slider).width - 2.0
  expect swipe(tab, day_slider, end, right: 0.0, up: 120.0) > 0.0
  expect tab.screen() == before and tab.is_visible("Locked, and in flight")
}

test "a tap leaves a slider alone, and the keys and mouse work after any touch" {
  set_time_limit(120s)
  tab = open_phone(to_mars_later)
  slider = "Leaves day slider"
  tab.finger_down(slider, place_on(tab, slider, "600"), 11.0)
  if each(false, true) { tab.cancel_touch() } else { tab.finger_up() }
  expect settings(tab) == to_mars_later
  tab.press_in(slider, "right")
  expect tab.value("Leaves day") == "191"
  tab.click(slider)
  expect tab.value("Leaves day") == "400"
}

// Leaves the number in its field, without Enter.
fn tap_and_type(tab: BrowserTab, field: Str, number: Str) {
  reach(tab, field)
  tab.tap(field)
  tab.type(field, number)
}

test "a drag replaces a number that was typed, and its day is the one that's tossed" {
  set_time_limit(120s)
  tab = open_phone("3000 30 50 110 390")
  tap_and_type(tab, "Leaves day", "100")
  drag_thumb(tab, "Leaves day slider", to: "190")
  expect settings(tab) == to_mars_later
  tap_toss_and_skip(tab)
  expect text_of(tab, ".entry, .postmark, {cells_under("Left on")}")
    == "5.8 million km, day 422 | 2.39 km/s | Day 422 | Express | day 190"
}

test "a typed number that nothing has replaced is tossed" {
  set_time_limit(120s)
  tab = open_phone("3000 30 50 110 390")
  tap_and_type(tab, "Leaves day", "100")
  tap_toss_and_skip(tab)
  expect text_of(tab, ".entry, .postmark, {cells_under("Left on")}")
    == "45.9 million km, day 702 | 4.02 km/s | Not delivered | Too far | day 100"
}

fn type_one_less(tab: BrowserTab, field: Str, presses_enter: Bool) {
  tap_and_type(tab, field, "{(tab.value(field).to_int() else panic("it's blank")) - 1}")
  if presses_enter { tab.press("enter") }
}

// Types a new number in the field before using each slider and the dial, and then tosses. Returns
// how things stood after each of those.
fn type_between_drags(field: Str, presses_enter: Bool) -> List<(Text, Text?, Text?)> {
  tab = open_phone("1000 30 20 300 900 190")
  var seen = List<(Text, Text?, Text?)>()
  for slider in sliders {
    // Entering a day moves the edge between the timer's sliders, so this is a place on the screen.
    start = tab.bounding_box(slider).x + thumb(tab, slider)
    type_one_less(tab, field, presses_enter)
    (from, before) = (start - tab.bounding_box(slider).x, tab.value(slider))
    expect swipe(tab, slider, from, right: 30.0, up: 0.0) == 0.0 and tab.value(slider) != before
    seen.push(everything(tab))
  }

  type_one_less(tab, field, presses_enter)
  dial = css(".throw-dial")
  reach(tab, dial)
  tab.finger_down(dial, -32.2, 0.0)
  tab.finger_up()
  expect settings(tab).starts_with("2100 -90 ")
  seen.push(everything(tab))

  shown = settings(tab)
  tap_toss_and_skip(tab)
  expect settings(tab) == shown
  seen.push((text_of(tab, "tbody td"), none, tab.stored(:local, "suitcases")))
  tab.store(:local, "histories", none)
  tab.close()
  seen
}

test "whatever a finger drags next, a typed number counts just as if it had been entered" {
  set_time_limit(120s)
  field = each(fields)
  expect type_between_drags(field, presses_enter: false)
    == type_between_drags(field, presses_enter: true)
}

test "a swipe neither enters a typed number nor loses it" {
  set_time_limit(120s)
  tab = open_phone(to_mars_later)
  tap_and_type(tab, "Leaves day", "100")
  before = everything(tab)
  expect swipe(tab, "Leaves day slider", 200.0, right: 0.0, up: 120.0) > 0.0
  expect everything(tab) == before
  tap_toss_and_skip(tab)
  expect cells(tab, ["Left on"]) == "day 100"
}
