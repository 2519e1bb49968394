// What the browser keeps of the settings, stamps and logbooks: through a reload, between tabs, and
// when a save is refused or damaged. old_saves.tests has what earlier versions wrote.
import random
import test_tabs { BrowserTab, css, open_tab, wait }

import ./helpers {
  day_slider, enter, fields, lost_stamps_warning, pick, rows, set_plan, settings, text_of,
  toss_and_skip,
}
import ./parcels { Parcel }
import ./plan { Setting }
import ./routes { express_route, link_to, to_mars }

with test_tabs

test "a reload keeps the settings that came in a link, or that were in flight" {
  tab = open_tab(link_to(:ice, express_route(:ice)))
  tab.reload()
  expect tab.texts(css(".name.destination")) == ["Venus"] and settings(tab) == express_route(:ice)

  set_plan(tab, "900 140 -30 10 240")
  tab.click("Toss the suitcase")
  tab.reload()
  expect settings(tab) == "900 140 -30 10 240"
    and tab.has_text(css(".logbook"), "will be kept here")
}

test "new settings survive a reload, and leave the stamp and the logbook as they were" {
  tab = open_tab("/")
  set_plan(tab, express_route(:marmalade))
  toss_and_skip(tab)
  earned = tab.stored(:local, "histories")
  enter(tab, "Strength", "0")
  enter(tab, "Tilt", "80")
  tab.reload()
  expect settings(tab) == "0 90 80 40 550" and tab.stored(:local, "histories") == earned
  expect text_of(tab, ".stamp.express small") == "★ Day 638" and rows(tab) == "No. 1 | Express"
}

type Step =
  | pick(Parcel)
  | enter(Setting, u8)
  | shift_timer
  | open_link(Parcel)
  | slide
  | toss
  | finish
  | use_again

// A page is slow to open, so a few long runs take the place of many short ones. Each run has every
// kind of step.
fn shuffled_steps(seed: u8) -> List<Step> {
  var rng = random.new(seed), steps = List<Step>()
  for _ in 0..2 {
    steps.extend([
      :pick(Parcel.all[rng.below(Parcel.all.size)]),
      :enter(Setting.all[rng.below(Setting.all.size)], u8(rng.below(256))),
      :shift_timer,
      :open_link(Parcel.all[rng.below(Parcel.all.size)]),
      :slide,
      :toss,
      :finish,
      :use_again,
    ])
  }

  rng.shuffle(edit steps)
  steps
}

fn take_step(tab: BrowserTab, step: Step) {
  is_locked = tab.is_disabled("Tilt")
  match step {
    :pick(chosen) => pick(tab, chosen.world.title)
    :enter(setting, value) => if not is_locked { enter(tab, fields[Int(setting)], "{value}") }
    :shift_timer => if not is_locked { tab.click("Both later") }
    :open_link(chosen) => tab.visit(link_to(chosen, express_route(:ice)))
    :slide => tab.press_in(day_slider, "right")
    :toss => tab.press_in("4 mo", "t")
    :finish => tab.press_in("4 mo", "s")
    :use_again => if not is_locked and tab.count(css("tbody button")) > 0 {
      tab.click("Use again: toss 1")
    }
  }
}

test "however the suitcases were set, a reload finds each as it was last seen" {
  set_time_limit(120s)
  tab = open_tab("/")
  var seen = Map<Text, Text>()
  for step in shuffled_steps(u8(each(0..6))) {
    earned = tab.stored(:local, "histories")
    take_step(tab, step)

    // Only the steps that can end a flight may touch the stamps and logbooks.
    expect step is :finish | :pick(_) or tab.stored(:local, "histories") == earned
    seen[text_of(tab, ".name.destination")] = settings(tab)
  }

  tab.reload()
  for world, expected in seen {
    pick(tab, world)
    expect settings(tab) == expected
  }
}

test "two tabs each keep their own settings, and the latest for each parcel are saved" {
  (first, second) = (open_tab("/"), open_tab("/"))
  enter(first, "Tilt", "10")
  expect settings(second) == "500 30 35 20 520"
  enter(second, "Tilt", "20")
  pick(first, "Venus")
  enter(first, "Tilt", "-30")
  pick(first, "Mars")
  expect settings(first) == "500 30 10 20 520"

  later = open_tab("/")
  expect settings(later) == "500 150 -30 20 300"
  pick(later, "Mars")
  expect settings(later) == "500 30 20 20 520"
}

test "another tab's toss of the same parcel doesn't reset one in flight, and both are recorded" {
  (first, second) = (open_tab("/"), open_tab("/"))
  first.click("Toss the suitcase")
  first.click("Pause")
  set_plan(second, to_mars)
  toss_and_skip(second)
  expect rows(first) == "No. 1 | Delivered" and first.is_disabled("Use again: toss 1")
  expect settings(first) == "500 30 35 20 520"

  first.click("Skip to the end")
  expect rows(second) == "No. 2 | Too far | No. 1 | Delivered"
  expect text_of(second, ".stamp.delivered small") == "✓ Day 732"
}

test "two tabs that fly at the same time both earn their stamps" {
  (first, second) = (open_tab("/"), open_tab("/"))
  set_plan(first, to_mars)
  pick(second, "Venus")
  set_plan(second, express_route(:ice))
  for tab in [first, second] {
    tab.click("3 yr")
    tab.click("Toss the suitcase")
  }

  wait(2s)
  expect text_of(first, ".stamp:not(.waiting) small") == "✓ Day 732 | ★ Day 250"
}

test "a toss still ends and gets its label when the browser can't save it" {
  tab = open_tab("/")
  tab.set_storage_full(true)
  set_plan(tab, to_mars)
  toss_and_skip(tab)
  expect text_of(tab, ".postmark") == "Delivered" and not tab.is_disabled("Toss the suitcase")
}

test "without saved settings that can be read, a suitcase is set as it was last tossed" {
  tab = open_tab("/")
  set_plan(tab, to_mars)
  toss_and_skip(tab)
  tab.store(:local, "suitcases", each(none, some("[1, 2")))
  tab.reload()
  expect settings(tab) == to_mars and rows(tab) == "No. 1 | Delivered"
}

test "a damaged save doesn't stop the game" {
  tab = open_tab("/")
  tab.store(:local, "histories", "[1, 2")
  tab.reload()
  expect tab.is_visible(lost_stamps_warning)
  set_plan(tab, to_mars)
  toss_and_skip(tab)
  expect text_of(tab, ".stamp.delivered b, .stamp.delivered small") == "Mars | ✓ Day 732"
  expect not tab.is_visible(lost_stamps_warning)
  expect tab.stored(:local, "histories.unread") == "[1, 2"
}

test "a player whose stamps can't be read is told so" {
  tab = open_tab("/")
  set_plan(tab, to_mars)
  toss_and_skip(tab)
  saved = tab.stored(:local, "histories") else panic("nothing was saved")
  tab.store(:local, "histories", saved.replace("\"tilt\":35", "\"tilt\":95"))
  tab.reload()
  wait(1m)
  expect tab.count(css(".stamp.waiting")) == 6 and tab.is_visible(lost_stamps_warning)
}

test "a save that's cut short or from a later version shows its stamp or the warning, never both" {
  set_time_limit(120s)
  tab = open_tab("/")
  expect not tab.is_visible(lost_stamps_warning)
  set_plan(tab, to_mars)
  toss_and_skip(tab)
  saved = tab.stored(:local, "histories") else panic("nothing was saved")
  var texts = List.filled_by(6, i => copy saved.first_bytes(i * saved.size / 6))
  for word in ["marmalade", "delivered", "800"] { texts.push(saved.replace(word, "{word}0")) }
  texts.push(saved)
  for text in texts {
    tab.store(:local, "histories", saved)
    tab.store(:local, "histories", text)
    expect tab.count(css(".stamp.delivered")) == 1 and not tab.is_visible(lost_stamps_warning)
    tab.reload()
    expect tab.count(css(".stamp.delivered")) + tab.count(css("p", text: lost_stamps_warning)) == 1
  }
}

// README.md lists the known limits. A change that lifts one takes its test away too.
test "known limit: a toss changes the settings in another tab that has never set that parcel" {
  (first, second) = (open_tab("/"), open_tab("/"))
  set_plan(second, to_mars)
  toss_and_skip(second)
  expect settings(first) == to_mars
}

test "known limit: T in flight saves that tab's settings over newer ones from another tab" {
  (first, second) = (open_tab("/"), open_tab("/"))
  for key in ["t", "p"] { first.press(key) }
  enter(second, "Tilt", "12")
  expect settings(open_tab("/")) == "500 30 12 20 520"
  first.press("t")
  expect settings(open_tab("/")) == "500 30 35 20 520"
}

test "known limit: one unreadable setting resets every parcel's, with no warning" {
  tab = open_tab(link_to(:ice, express_route(:ice)))
  pick(tab, "Mars")
  set_plan(tab, to_mars)
  saved = tab.stored(:local, "suitcases") else panic("nothing was saved")
  tab.store(:local, "suitcases", saved.replace("\"tilt\":-40", "\"tilt\":95"))
  tab.reload()
  expect settings(tab) == "500 30 35 20 520" and tab.count(css(".warning, .toast")) == 0
}
