import test_tabs { BrowserTab, open_tab }

import ./helpers { enter, settings, text_of, toss_and_skip }

with test_tabs

fn take_tip(tab: BrowserTab) {
  tab.click("Ask for a tip")
  tab.click("Set it for me")
}

test "a tip sets just what it says" {
  tab = open_tab("/")
  toss_and_skip(tab)
  tab.click("Ask for a tip")
  expect text_of(tab, ".tip") == "Try a throw of 1250 m/s."
  tab.click("Set it for me")
  expect settings(tab) == "1250 30 35 20 520"
  toss_and_skip(tab)
  expect text_of(tab, ".remark").starts_with("Aunt Philippa has put the toast on.")
}

test "a tip doesn't outlast the plan or the toss that it was about" {
  tab = open_tab("/")
  toss_and_skip(tab)
  tab.click("Ask for a tip")
  toss_and_skip(tab)
  tab.click("Ask for a tip")
  enter(tab, "Tilt", "10")
  expect not tab.is_visible("Set it for me") and not tab.is_visible("Ask for a tip")
}

test "the whole round can be played through on the clerk's tips" {
  set_time_limit(240s)
  tab = open_tab("/")
  for world in ["Mars", "Venus", "Mercury", "Lost Property", "Comet Tuppence", "Ceres"] {
    if world != "Mars" { tab.click("Next parcel: {world}") }
    toss_and_skip(tab)
    while tab.is_visible("Ask for a tip") {
      take_tip(tab)
      toss_and_skip(tab)
    }
  }

  expect text_of(tab, ".tip").starts_with("That's the whole round")
}
