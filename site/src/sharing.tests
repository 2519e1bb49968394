import test_tabs { open_tab }

import ./helpers { pick, set_plan, settings, text_of, toss_and_skip }

with test_tabs

test "a friend who opens the link gets the same suitcase, and the same arrival day" {
  tab = open_tab("/")
  pick(tab, "Venus")
  set_plan(tab, "800 150 -40 0 230")
  tab.click("Copy a link")
  address = tab.copied() else ""
  expect address.starts_with("http") and address.ends_with("/?toss=ice_800_150_-40_0_230")

  friend = open_tab("/?toss=ice_800_150_-40_0_230", browser: "phone")
  expect settings(friend) == "800 150 -40 0 230" and not friend.address().contains("toss")
  toss_and_skip(friend)
  expect text_of(friend, ".stamp.express small") == "★ Day 250"
}

test "a damaged link says so, and leaves the usual settings" {
  tab = open_tab("/?toss=ice_800")
  expect tab.is_visible("That link's settings couldn't be read.")
  expect settings(tab) == "500 30 35 20 520"
}
