import test_tabs { css, open_tab, wait }

import ./helpers { cells, set_plan, slide_to }
import ./routes { to_mars }

with test_tabs

test "the keys toss, pause and skip, and a second T doesn't toss twice" {
  tab = open_tab("/")
  for key in ["p", "s"] { tab.press(key) }
  expect tab.is_visible("At the station")
  for key in ["t", "p", "t"] { tab.press(key) }
  expect tab.is_visible("Play") and tab.is_visible("Locked, and in flight")
  tab.press("s")
  expect tab.is_visible("Day 1460") and tab.count(css("tbody tr")) == 1
}

test "holding T makes one toss, and leaves its label to be read" {
  tab = open_tab("/")
  tab.set_frame_rate(8)
  set_plan(tab, to_mars)
  tab.click("3 yr")
  tab.key_down("t")
  for _ in 0..3 {
    wait(1s)
    tab.key_repeat("t")
  }

  expect cells(tab, ["Toss"]) == "No. 1"
  expect tab.texts(css(".postmark")) == ["Delivered"]
}

test "no shortcut acts again while its key is held, during a flight or after it" {
  key = each(commands).keys
  tab = open_tab("/")
  tab.set_frame_rate(4)
  tab.click("3 yr")
  tab.click("Toss the suitcase")
  slide_to(tab, each(700, 1460))
  tab.key_down(key)
  for pause in [0s, 2s] {
    wait(pause)
    before = tab.screen()
    tab.key_repeat(key)
    expect tab.screen() == before
  }
}

// This is a laptop's window at 200% zoom, where the chart is above the controls.
test "T brings the chart into view, as the button does" {
  tab = open_tab("/")
  tab.resize(640, 400)
  tab.focus("Tilt slider")
  expect tab.bounding_box(css(".chart")).y < -200.0
  tab.press("t")
  expect -1.0 < tab.bounding_box(css(".chart")).y < 100.0
}

test "the handbook opens and closes" {
  tab = open_tab("/")
  tab.click("How to play")
  expect tab.count(css("dialog")) == 1
  tab.click("Back to the station")
  expect tab.count(css("dialog")) == 0
}

test "the handbook says how to find a launch window" {
  tab = open_tab("/")
  tab.click("How to play")
  expect tab.has_text(css("dialog"), "Then slide “Leaves day” until the world comes to it.")
}
