import test_tabs { css, open_tab, wait }

import ./helpers { cells, cells_under, enter, set_plan, settings, text_of, toss_and_skip }
import ./routes { express_route, to_mars, to_mars_later }

with test_tabs

test "each toss gets one row, however often it's replayed" {
  tab = open_tab("/")
  expect tab.has_text(css(".logbook"), "will be kept here")
  toss_and_skip(tab)
  set_plan(tab, to_mars)
  toss_and_skip(tab)
  tab.click("3 yr")
  tab.click("Play")
  wait(1s)
  expect text_of(tab, "tbody td")
    == "No. 2 | Delivered | 800 m/s at 60° | day 0 | 35° | 65 to 650 days | 10.4 million km | 1.96 km/s | 732 | Use again"
      + " | No. 1 | Too far | 500 m/s at 30° | day 0 | 35° | 20 to 520 days | 23.1 million km | 1.35 km/s | 940 | Use again"
}

test "the earliest delivery outlasts later misses, and can be used again" {
  tab = open_tab("/")
  set_plan(tab, to_mars)
  toss_and_skip(tab)
  set_plan(tab, "0 0 0 0 0")
  for _ in 0..9 { toss_and_skip(tab) }
  expect tab.texts(css(cells_under("Toss"))) == [10, 9, 8, 7, 6, 5, 4, 3, 1].map(it => "No. {it}")
  tab.click("Use again: toss 1")
  expect settings(tab) == to_mars
}

test "the leaving day is in the logbook, is kept through a reload, and can be used again" {
  tab = open_tab("/")
  set_plan(tab, to_mars_later)
  toss_and_skip(tab)
  expect text_of(tab, ".entry") == "5.8 million km, day 422 | 2.39 km/s | Day 422"
  enter(tab, "Leaves day", "900")
  tab.reload()
  expect settings(tab) == "3000 30 50 110 390 800"
  expect text_of(tab, ".stamp.express small") == "★ Day 422"
  expect text_of(tab, "tbody td")
    == "No. 1 | Express | 3000 m/s at 30° | day 190 | 50° | 110 to 390 days | 5.8 million km | 2.39 km/s | 422 | Use again"
  tab.click("Use again: toss 1")
  expect settings(tab) == to_mars_later
}

test "a heading sorts the rows both ways, and Use again still sets its own row's toss" {
  tab = open_tab("/")
  tab.resize(1280, 800)
  for route in [to_mars, "500 30 35 20 520", express_route(:marmalade)] {
    set_plan(tab, route)
    toss_and_skip(tab)
  }

  tab.click("Closest")
  expect cells(tab, ["Toss", "Closest"])
    == "No. 3 | 8.3 million km | No. 1 | 10.4 million km | No. 2 | 23.1 million km"
  tab.click("Closest")
  expect cells(tab, ["Toss", "Closest"])
    == "No. 2 | 23.1 million km | No. 1 | 10.4 million km | No. 3 | 8.3 million km"
  tab.click("Use again: toss 2")
  expect settings(tab) == "500 30 35 20 520" and text_of(tab, ".stamp.express small") == "★ Day 638"
}
