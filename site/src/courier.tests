import random
import test_tabs { BrowserTab, css, open_tab, wait }

import ./helpers {
  day_slider, enter, fields, pick, rows, set_plan, settings, slide_to, text_of, toss_and_skip,
}
import ./routes { express_route, link_to, to_mars }

with test_tabs

// The day, the distance and the speed at which each parcel's express route arrives.
table express_arrival(chosen: Parcel) -> (Int, Str, Str) {
  :marmalade => (638, "8.3 million km", "0.67 km/s")
  :ice       => (250, "3.1 million km", "1.45 km/s")
  :sun_hat   => (542, "2.2 million km", "1.12 km/s")
  :glove     => (561, "4.3 million km", "1.18 km/s")
  :comb      => (609, "12.6 million km", "0.60 km/s")
  :cake      => (2114, "16.0 million km", "1.14 km/s")
}

test "each parcel is locked in flight, and gets its own label, one row and its own stamp" {
  chosen = each(Parcel.all)
  route = express_route(chosen)
  (arrival, km, mps) = express_arrival(chosen)
  tab = open_tab("/")
  tab.set_frame_rate(8)
  pick(tab, chosen.world.title)
  set_plan(tab, route)
  tab.click("Toss the suitcase")
  wait(1s)
  tab.press("t")
  expect tab.count(css(".suitcase fieldset:not([disabled])")) == 0 and settings(tab) == route
  expect tab.is_disabled("Locked, and in flight") and tab.stored(:local, "histories") is none

  tab.click("3 yr")
  wait(3s)
  expect text_of(tab, ".entry") == "{km}, day {arrival} | {mps} | Day {arrival}"
  expect text_of(tab, ".calendar b") == "Day {arrival}" and not tab.is_disabled("Tilt")

  tab.click("Play")
  tab.click("Skip to the end")
  tab.reload()
  expect text_of(tab, ".stamp:not(.waiting) b") == chosen.world.title
  expect text_of(tab, ".stamp.express small") == "★ Day {arrival}"
  pick(tab, chosen.world.title)
  expect rows(tab) == "No. 1 | Express" and settings(tab) == route
}

test "a miss is recorded once for its own parcel, whichever way its flight is ended" {
  tab = open_tab("/")
  tab.set_frame_rate(4)
  pick(tab, "Ceres")
  tab.click("3 yr")
  tab.click("Toss the suitcase")
  slide_to(tab, 4379)
  expect tab.stored(:local, "histories") is none

  match each("play", "skip", "slide", "put down") {
    "play" => tab.click("Play")
    "skip" => tab.press("s")
    "slide" => slide_to(tab, 4380)
    else => pick(tab, "Venus")
  }

  wait(1s)
  pick(tab, "Venus")
  expect tab.has_text(css(".logbook"), "will be kept here")
  pick(tab, "Ceres")
  expect rows(tab) == "No. 1 | Too far" and tab.count(css(".stamp.waiting")) == 6
}

test "another tab's toss of the same parcel doesn't reset one in flight, and both are recorded" {
  (first, second) = (open_tab("/"), open_tab("/"))
  first.click("Toss the suitcase")
  first.click("Pause")
  set_plan(second, to_mars)
  toss_and_skip(second)
  expect rows(first) == "No. 1 | Delivered" and first.is_disabled("Use again: toss 1")
  expect settings(first) == "500 30 35 20 520"

  first.click("Skip to the end")
  expect rows(second) == "No. 2 | Too far | No. 1 | Delivered"
  expect text_of(second, ".stamp.delivered small") == "✓ Day 732"
}

test "a toss still ends and gets its label when the browser can't save it" {
  tab = open_tab("/")
  tab.set_storage_full(true)
  set_plan(tab, to_mars)
  toss_and_skip(tab)
  expect text_of(tab, ".postmark") == "Delivered" and not tab.is_disabled("Toss the suitcase")
}

test "a reload keeps the settings that came in a link, or that were in flight" {
  tab = open_tab(link_to(:ice, express_route(:ice)))
  tab.reload()
  expect tab.texts(css(".name.destination")) == ["Venus"] and settings(tab) == express_route(:ice)

  set_plan(tab, "900 140 -30 10 240")
  tab.click("Toss the suitcase")
  tab.reload()
  expect settings(tab) == "900 140 -30 10 240"
    and tab.has_text(css(".logbook"), "will be kept here")
}

test "new settings survive a reload, and leave the stamp and the logbook as they were" {
  tab = open_tab("/")
  set_plan(tab, express_route(:marmalade))
  toss_and_skip(tab)
  earned = tab.stored(:local, "histories")
  enter(tab, "Strength", "0")
  enter(tab, "Tilt", "80")
  tab.reload()
  expect settings(tab) == "0 90 80 40 550" and tab.stored(:local, "histories") == earned
  expect text_of(tab, ".stamp.express small") == "★ Day 638" and rows(tab) == "No. 1 | Express"
}

type Step =
  | pick(Parcel)
  | enter(Setting, u8)
  | delay
  | open_link(Parcel)
  | slide
  | toss
  | finish
  | use_again

// A page is slow to open, so a few long runs take the place of many short ones. Each run has every
// kind of step.
fn shuffled_steps(seed: u8) -> List<Step> {
  var rng = random.new(seed), steps = List<Step>()
  for _ in 0..2 {
    steps.extend([
      :pick(Parcel.all[rng.below(Parcel.all.size)]),
      :enter(Setting.all[rng.below(Setting.all.size)], u8(rng.below(256))),
      :delay,
      :open_link(Parcel.all[rng.below(Parcel.all.size)]),
      :slide,
      :toss,
      :finish,
      :use_again,
    ])
  }

  rng.shuffle(edit steps)
  steps
}

fn take_step(tab: BrowserTab, step: Step) {
  is_locked = tab.is_disabled("Tilt")
  match step {
    :pick(chosen) => pick(tab, chosen.world.title)
    :enter(setting, value) => if not is_locked { enter(tab, fields[Int(setting)], "{value}") }
    :delay => if not is_locked { tab.click("Both later") }
    :open_link(chosen) => tab.visit(link_to(chosen, express_route(:ice)))
    :slide => tab.press_in(day_slider, "right")
    :toss => tab.press_in("4 mo", "t")
    :finish => tab.press_in("4 mo", "s")
    :use_again => if not is_locked and tab.count(css("tbody button")) > 0 {
      tab.click("Use again: toss 1")
    }
  }
}

test "however the suitcases were set, a reload finds each as it was last seen" {
  set_time_limit(120s)
  tab = open_tab("/")
  var seen = Map<Text, Text>()
  for step in shuffled_steps(u8(each(0..6))) {
    earned = tab.stored(:local, "histories")
    take_step(tab, step)

    // Only the steps that can end a flight may touch the stamps and logbooks.
    expect step is :finish | :pick(_) or tab.stored(:local, "histories") == earned
    seen[text_of(tab, ".name.destination")] = settings(tab)
  }

  tab.reload()
  for world, expected in seen {
    pick(tab, world)
    expect settings(tab) == expected
  }
}

test "two tabs each keep their own settings, and the latest for each parcel are saved" {
  (first, second) = (open_tab("/"), open_tab("/"))
  enter(first, "Tilt", "10")
  expect settings(second) == "500 30 35 20 520"
  enter(second, "Tilt", "20")
  pick(first, "Venus")
  enter(first, "Tilt", "-30")
  pick(first, "Mars")
  expect settings(first) == "500 30 10 20 520"

  later = open_tab("/")
  expect settings(later) == "500 150 -30 20 300"
  pick(later, "Mars")
  expect settings(later) == "500 30 20 20 520"
}

test "without saved settings that can be read, a suitcase is set as it was last tossed" {
  tab = open_tab("/")
  set_plan(tab, to_mars)
  toss_and_skip(tab)
  tab.store(:local, "suitcases", each(none, some("[1, 2")))
  tab.reload()
  expect settings(tab) == to_mars and rows(tab) == "No. 1 | Delivered"
}
