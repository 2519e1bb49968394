// How a toss is locked, ended and recorded.
import test_tabs { css, open_tab, wait }

import ./helpers { pick, rows, set_plan, settings, slide_to, text_of }
import ./routes { express_route, to_mars }

with test_tabs

// The day, the distance and the speed at which each parcel's express route arrives.
table express_arrival(chosen: Parcel) -> (Int, Str, Str) {
  :marmalade => (638, "8.3 million km", "0.67 km/s")
  :ice       => (250, "3.1 million km", "1.45 km/s")
  :sun_hat   => (542, "2.2 million km", "1.12 km/s")
  :glove     => (561, "4.3 million km", "1.18 km/s")
  :comb      => (609, "12.6 million km", "0.60 km/s")
  :cake      => (2114, "16.0 million km", "1.14 km/s")
}

test "each parcel is locked in flight, and gets its own label, one row and its own stamp" {
  chosen = each(Parcel.all)
  route = express_route(chosen)
  (arrival, km, mps) = express_arrival(chosen)
  tab = open_tab("/")
  tab.set_frame_rate(8)
  pick(tab, chosen.world.title)
  set_plan(tab, route)
  tab.click("Toss the suitcase")
  wait(1s)
  tab.press("t")
  expect tab.count(css(".suitcase fieldset:not([disabled])")) == 0 and settings(tab) == route
  expect tab.is_disabled("Locked, and in flight") and tab.stored(:local, "histories") is none

  tab.click("3 yr")
  wait(3s)
  expect text_of(tab, ".entry") == "{km}, day {arrival} | {mps} | Day {arrival}"
  expect text_of(tab, ".calendar b") == "Day {arrival}" and not tab.is_disabled("Tilt")

  tab.click("Play")
  tab.click("Skip to the end")
  tab.reload()
  expect text_of(tab, ".stamp:not(.waiting) b") == chosen.world.title
  expect text_of(tab, ".stamp.express small") == "★ Day {arrival}"
  pick(tab, chosen.world.title)
  expect rows(tab) == "No. 1 | Express" and settings(tab) == route
}

test "a miss is recorded once for its own parcel, whichever way its flight is ended" {
  tab = open_tab("/")
  tab.set_frame_rate(4)
  pick(tab, "Ceres")
  tab.click("3 yr")
  tab.click("Toss the suitcase")
  slide_to(tab, 4379)
  expect tab.stored(:local, "histories") is none

  match each("play", "skip", "slide", "put down") {
    "play" => tab.click("Play")
    "skip" => tab.press("s")
    "slide" => slide_to(tab, 4380)
    else => pick(tab, "Venus")
  }

  wait(1s)
  pick(tab, "Venus")
  expect tab.has_text(css(".logbook"), "will be kept here")
  pick(tab, "Ceres")
  expect rows(tab) == "No. 1 | Too far" and tab.count(css(".stamp.waiting")) == 6
}

test "picking up another parcel finishes the toss that's in flight, but the same one doesn't" {
  tab = open_tab("/")
  set_plan(tab, to_mars)
  tab.click("Toss the suitcase")
  pick(tab, "Mars")
  expect tab.is_visible("Pause") and tab.count(css(".stamp.delivered")) == 0
  pick(tab, "Venus")
  wait(1s)
  expect text_of(tab, ".stamp.delivered b") == "Mars" and tab.is_visible("Day 0")
}
