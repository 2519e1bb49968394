// Links that have been sent depend on their spelling, so most addresses here are written out.
import test_tabs { BrowserTab, css, open_tab }

import ./helpers { pick, set_plan, settings, text_of, toss_and_skip }
import ./parcels { Parcel }
import ./routes { link_to }

with test_tabs

const welcome = "Someone has set this suitcase for you. Toss it and see."
const warning = "That link's settings couldn't be read."

// The parcel that's in hand, and its settings.
fn suitcase(tab: BrowserTab) -> Text {
  "{text_of(tab, "[aria-selected=true] .stamp b")}: {settings(tab)}"
}

test "a friend who opens the link gets the same suitcase, and the same arrival day" {
  tab = open_tab("/")
  pick(tab, "Venus")
  set_plan(tab, "800 150 -40 0 230")
  tab.click("Copy a link")
  address = tab.copied() else ""
  expect address.starts_with("http") and address.ends_with("/?toss=ice_800_150_-40_0_230")

  friend = open_tab("/?toss=ice_800_150_-40_0_230", browser: "phone")
  expect suitcase(friend) == "Venus: 800 150 -40 0 230" and not friend.address().contains("toss")
  toss_and_skip(friend)
  expect text_of(friend, ".stamp.express small") == "★ Day 250"
}

test "a damaged link says so, and leaves the usual settings" {
  code = each(
    "ice_800",
    "sun_hat_500_150_-35_20_1096",
    "sun_500_150_-35_20_500",
    "hat_500_150_-35_20_500",
    "sun_hat_500_150_-35_20",
    "sun_hat_500_150_-35_20_500_7_7",
    "sun_hat_2200_150_-40_50_1095_0",
    "sun_hat_2200_150_-40_50_1095_801",
    "sun_hat_2200_150_-40_50_1095_-1",
    "sun_hat_2200_150_-40_50_1095_040",
  )
  tab = open_tab("/?toss={code}")
  expect tab.is_visible(warning)
  expect suitcase(tab) == "Mars: 500 30 35 20 520"
}

test "a Mercury link sets the suitcase, and leaves the toss to the player" {
  tab = open_tab("/?toss=sun_hat_2200_150_-40_50_530")
  expect suitcase(tab) == "Mercury: 2200 150 -40 50 530" and not tab.address().contains("toss")
  expect tab.is_visible(welcome) and not tab.is_visible(warning)
  expect tab.has_text(css(".logbook"), "will be kept here")
  toss_and_skip(tab)
  expect text_of(tab, ".entry") == "2.2 million km, day 542 | 1.12 km/s | Day 542"
  expect text_of(tab, ".postmark") == "Express"
}

test "each parcel's copied link opens as it was set, untouched or at either end of the controls" {
  parcel = each(Parcel.all)
  last_day = parcels.chart(parcel).last_day
  change: Text? = each(none, "0 -180 -80 0 0", "3000 180 80 {last_day} {last_day} 800")
  tab = open_tab("/")
  pick(tab, parcel.world.title)
  if change is some(plan) { set_plan(tab, plan) }
  tab.click("Copy a link")
  query = tab.copied()?.cut('?').1 else panic("no link was copied")

  friend = open_tab("/?{query}", browser: "phone")
  expect suitcase(friend) == "{parcel.world.title}: {change else settings(tab)}"
  expect friend.is_visible(welcome) and not friend.address().contains("toss")
}

test "a Mercury link can have each setting at its limit" {
  plan = each("3000 -180 -80 0 1095", "0 180 80 1095 1095")
  expect suitcase(open_tab(link_to(:sun_hat, plan))) == "Mercury: {plan}"
}

test "a link leaves the stamp and the logbook that have been earned" {
  tab = open_tab("/?toss=sun_hat_2200_150_-40_50_530")
  toss_and_skip(tab)

  later = open_tab("/?toss=sun_hat_500_150_-35_20_500")
  expect suitcase(later) == "Mercury: 500 150 -35 20 500"
  expect text_of(later, ".stamp.express small") == "★ Day 542"
  expect text_of(later, "tbody td")
    == "No. 1 | Express | 2200 m/s at 150° | day 0 | -40° | 50 to 530 days | 2.2 million km | 1.12 km/s | 542 | Use again"
}

test "a link has the leaving day unless it's 0, and a link without one goes back to day 0" {
  tab = open_tab("/")
  pick(tab, "Mercury")
  set_plan(tab, "2200 150 -40 50 1095 100")
  tab.click("Copy a link")
  expect (tab.copied() else "").ends_with("/?toss=sun_hat_2200_150_-40_50_1095_100")

  friend = open_tab("/?toss=sun_hat_2200_150_-40_50_1095_100", browser: "phone")
  expect suitcase(friend) == "Mercury: 2200 150 -40 50 1095 100"
  friend.visit("/?toss=sun_hat_2200_150_-40_50_530")
  expect suitcase(friend) == "Mercury: 2200 150 -40 50 530"
  friend.click("Copy a link")
  expect (friend.copied() else "").ends_with("/?toss=sun_hat_2200_150_-40_50_530")
  toss_and_skip(friend)
  expect text_of(friend, ".stamp.express small") == "★ Day 542"
}
