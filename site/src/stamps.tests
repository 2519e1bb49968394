import test_tabs { css, open_tab, wait }

import ./helpers { cells, cells_under, enter, pick, set_plan, settings, text_of, toss_and_skip }
import ./routes { express_route, to_mars, to_mars_on_day_40 }

with test_tabs

test "each parcel has its own address, terms and settings" {
  tab = open_tab("/")
  enter(tab, "Tilt", "10")
  toss_and_skip(tab)
  pick(tab, "Ceres")
  expect settings(tab) == "500 0 35 20 2000" and tab.value("Folding slider") == "2000"
  expect tab.has_text(css(".address"), "The Misses Piazzi") and tab.is_visible("at most 1.50 km/s")
  expect tab.count(css(".postmark, .near-miss, .trail, .gauges")) == 0
  pick(tab, "Mars")
  expect settings(tab) == "500 30 10 20 520"
}

test "a stamp keeps the earliest delivery, and a reload keeps it and the last toss's settings" {
  tab = open_tab("/")
  for (plan, stamp) in [
    (to_mars, "✓ Day 732"),
    (express_route(:marmalade), "★ Day 638"),
    (to_mars, "★ Day 638"),
    ("0 0 0 0 0", "★ Day 638"),
  ] {
    set_plan(tab, plan)
    toss_and_skip(tab)
    tab.reload()
    expect text_of(tab, ".stamp:not(.waiting) small") == stamp and settings(tab) == plan
  }
}

// The game saved this before a wait could end on the express day.
const late_toss =
  `{"number":1,"plan":{"speed":2350,"heading":105,"tilt":29,"opens":17,"folds":1110},`
    + `"label":{"verdict":"delivered","arrival_day":675,"arrival":{"km":9855746,"mps":781},`
    + `"closest_day":675,"closest":{"km":9855746,"mps":781}},"outcome":"delivered"}`

test "a toss that was saved under the old rule stays as it was, and earns gold if it's made again" {
  tab = open_tab("/")
  tab.store(
    :local,
    "histories",
    `{"by_parcel":[["marmalade",{"recent":[` + late_toss + `],"best":` + late_toss + `}]]}`,
  )
  tab.reload()
  old_row = "No. 1 | Delivered | 2350 m/s at 105° | day 0 | 29° | 17 to 1110 days | 9.9 million km | 0.79 km/s | 675 | Use again"
  expect text_of(tab, ".stamp.delivered small") == "✓ Day 675"
    and text_of(tab, "tbody td") == old_row

  tab.click("Use again: toss 1")
  toss_and_skip(tab)
  for is_reloaded in [false, true] {
    if is_reloaded { tab.reload() }
    expect text_of(tab, ".stamp.express small") == "★ Day 650"
    expect text_of(tab, "tbody td")
      == "No. 2 | Express | 2350 m/s at 105° | day 0 | 29° | 17 to 1110 days | 10.0 million km | 0.69 km/s | 650 | Use again | {old_row}"
  }
}

// The game saved these before a toss could wait.
const old_hat = `{"speed":2200,"heading":150,"tilt":-40,"opens":50,"folds":530}`

const old_express = `{"number":1,"plan":`
  + old_hat
  + `,"label":{"verdict":"delivered","arrival_day":542,"arrival":{"km":2156933,"mps":1112},`
  + `"closest_day":542,"closest":{"km":2156933,"mps":1112}},"outcome":"express"}`

const old_histories =
  `{"by_parcel":[["sun_hat",{"recent":[` + old_express + `],"best":` + old_express + `}]]}`

const old_suitcases = `{"last_set":"marmalade","plans":[["sun_hat",`
  + old_hat
  + `],["marmalade",{"speed":500,"heading":30,"tilt":35,"opens":20,"folds":600}]]}`

test "stamps, rows and settings that were saved without a leaving day all leave on day 0" {
  tab = open_tab("/")
  tab.store(:local, "histories", old_histories)
  tab.store(:local, "suitcases", old_suitcases)
  tab.reload()
  expect settings(tab) == "500 30 35 20 600" and not tab.is_visible(unreadable)
  pick(tab, "Mercury")
  expect settings(tab) == express_route(:sun_hat)
    and text_of(tab, ".stamp.express small") == "★ Day 542"
  expect text_of(tab, "tbody td")
    == "No. 1 | Express | 2200 m/s at 150° | day 0 | -40° | 50 to 530 days | 2.2 million km | 1.12 km/s | 542 | Use again"
  enter(tab, "Leaves day", "100")
  tab.click("Use again: toss 1")
  expect settings(tab) == express_route(:sun_hat)
}

test "saves from before the switch open in kilometers with no warning, and can be read in miles" {
  tab = open_tab("/")
  tab.store(:local, "histories", old_histories)
  tab.store(:local, "suitcases", old_suitcases.replace("600}", "600,\"leaves\":40}"))
  tab.reload()
  expect settings(tab) == to_mars_on_day_40 and tab.count(css(".warning, .toast")) == 0
  pick(tab, "Mercury")
  figures = ".stamp.express small, {cells_under("Closest")}, {cells_under("Speed")}"
  expect text_of(tab, figures) == "★ Day 542 | 2.2 million km | 1.12 km/s"
  tab.click("miles")
  expect text_of(tab, figures) == "★ Day 542 | 1.4 million mi | 2,490 mph"
}

test "a stamp keeps the earliest day of the calendar, and not the shortest flight" {
  tab = open_tab("/")
  for plan in [to_mars, to_mars_on_day_40] {
    set_plan(tab, plan)
    toss_and_skip(tab)
  }

  // The second flew for only 729 days.
  expect cells(tab, ["Day"]) == "769 | 732"
  expect text_of(tab, ".stamp.delivered small") == "✓ Day 732"
}

test "picking up another parcel finishes the toss that's in flight, but the same one doesn't" {
  tab = open_tab("/")
  set_plan(tab, to_mars)
  tab.click("Toss the suitcase")
  pick(tab, "Mars")
  expect tab.is_visible("Pause") and tab.count(css(".stamp.delivered")) == 0
  pick(tab, "Venus")
  wait(1s)
  expect text_of(tab, ".stamp.delivered b") == "Mars" and tab.is_visible("Day 0")
}

test "two tabs that fly at the same time both earn their stamps" {
  (first, second) = (open_tab("/"), open_tab("/"))
  set_plan(first, to_mars)
  pick(second, "Venus")
  set_plan(second, express_route(:ice))
  for tab in [first, second] {
    tab.click("3 yr")
    tab.click("Toss the suitcase")
  }

  wait(2s)
  expect text_of(first, ".stamp:not(.waiting) small") == "✓ Day 732 | ★ Day 250"
}

test "a damaged save doesn't stop the game" {
  tab = open_tab("/")
  tab.store(:local, "histories", "[1, 2")
  tab.reload()
  set_plan(tab, to_mars)
  toss_and_skip(tab)
  expect text_of(tab, ".stamp.delivered b") == "Mars"
}

const unreadable = "Your saved stamps and logbooks couldn't be read, so the round starts afresh."

test "a player whose stamps can't be read is told so" {
  tab = open_tab("/")
  set_plan(tab, to_mars)
  toss_and_skip(tab)
  saved = tab.stored(:local, "histories") else panic("nothing was saved")
  tab.store(:local, "histories", saved.replace("\"tilt\":35", "\"tilt\":95"))
  tab.reload()
  wait(1m)
  expect tab.count(css(".stamp.waiting")) == 6 and tab.is_visible(unreadable)
}

test "a save that's cut short or from a later version shows its stamp or the warning, never both" {
  set_time_limit(120s)
  tab = open_tab("/")
  expect not tab.is_visible(unreadable)
  set_plan(tab, to_mars)
  toss_and_skip(tab)
  saved = tab.stored(:local, "histories") else panic("nothing was saved")
  var texts = List.filled_by(6, i => copy saved.first_bytes(i * saved.size / 6))
  for word in ["marmalade", "delivered", "800"] { texts.push(saved.replace(word, "{word}0")) }
  texts.push(saved)
  for text in texts {
    tab.store(:local, "histories", saved)
    tab.store(:local, "histories", text)
    expect tab.count(css(".stamp.delivered")) == 1 and not tab.is_visible(unreadable)
    tab.reload()
    expect tab.count(css(".stamp.delivered")) + tab.count(css("p", text: unreadable)) == 1
  }
}
