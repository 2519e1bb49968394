import test_tabs { BrowserTab, open_tab }

import ./helpers { enter, pick, set_plan, settings, text_of, toss_and_skip }
import ./routes { express_route }

with test_tabs

fn take_tip(tab: BrowserTab) {
  tab.click("Ask for a tip")
  tab.click("Set it for me")
}

test "a tip sets just what it says" {
  tab = open_tab("/")
  toss_and_skip(tab)
  tab.click("Ask for a tip")
  expect text_of(tab, ".tip") == "Try a throw of 1250 m/s."
  tab.click("Set it for me")
  expect settings(tab) == "1250 30 35 20 520"
  toss_and_skip(tab)
  expect text_of(tab, ".remark").starts_with("Aunt Philippa has put the toast on.")
}

test "a tip doesn't outlast the plan or the toss that it was about" {
  tab = open_tab("/")
  toss_and_skip(tab)
  tab.click("Ask for a tip")
  toss_and_skip(tab)
  tab.click("Ask for a tip")
  enter(tab, "Tilt", "10")
  expect not tab.is_visible("Set it for me") and not tab.is_visible("Ask for a tip")
}

test "the whole round can be played through on the clerk's tips" {
  set_time_limit(240s)
  tab = open_tab("/")
  for world in ["Mars", "Venus", "Mercury", "Lost Property", "Comet Tuppence", "Ceres"] {
    if world != "Mars" { tab.click("Next parcel: {world}") }
    toss_and_skip(tab)
    while tab.is_visible("Ask for a tip") {
      take_tip(tab)
      toss_and_skip(tab)
    }
  }

  expect text_of(tab, ".tip").starts_with("That's the whole round")
}

test "the clerk explains each kind of miss, and names a day of the calendar" {
  (route, label, remark) = each(
    (
      "0 0 -35 0 1460",
      "108.3 million km, day 248 | 9.24 km/s | Not delivered | Scorched",
      "It fell too near the sun on day 804. Fold the sail sooner.",
    ),
    (
      "3000 0 35 0 1460 300",
      "83.1 million km, day 300 | 9.62 km/s | Not delivered | Lost",
      "It left the chart on day 591, and the post goes no farther.",
    ),
    (
      "2000 -90 35 100 800",
      "1.0 million km, day 1157 | 3.96 km/s | Not delivered | Too fast",
      "It came close enough, but too fast to catch. Run alongside the orbit, and not across it.",
    ),
  )
  tab = open_tab("/")
  set_plan(tab, route)
  toss_and_skip(tab)
  expect text_of(tab, ".entry, .postmark") == label and text_of(tab, ".remark") == remark
}

test "the clerk offers the next parcel after a delivery, and names the day for gold after a late one" {
  tab = open_tab("/")
  pick(tab, "Lost Property")
  set_plan(tab, "{express_route(:glove)} 100")
  toss_and_skip(tab)
  expect text_of(tab, ".entry, .postmark")
    == "4.3 million km, day 661 | 1.18 km/s | Day 661 | Express"
  expect tab.is_visible("Next parcel: Mars")

  enter(tab, "Leaves day", "200")
  toss_and_skip(tab)
  expect text_of(tab, ".entry, .postmark")
    == "5.9 million km, day 758 | 1.43 km/s | Day 758 | Delivered"
  expect text_of(tab, ".remark")
    == "The Night Clerk had the right one all along. For a gold stamp, deliver it by day 730."
}
