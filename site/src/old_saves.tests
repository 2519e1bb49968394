// Text that earlier versions of the game saved, which has to go on opening.
import test_tabs { css, open_tab }

import ./helpers { cells_under, enter, lost_stamps_warning, pick, settings, text_of, toss_and_skip }
import ./routes { express_route, to_mars_on_day_40 }

with test_tabs

// The game saved this before a wait could end on the express day.
const late_toss =
  `{"number":1,"plan":{"speed":2350,"heading":105,"tilt":29,"opens":17,"folds":1110},`
    + `"label":{"verdict":"delivered","arrival_day":675,"arrival":{"km":9855746,"mps":781},`
    + `"closest_day":675,"closest":{"km":9855746,"mps":781}},"outcome":"delivered"}`

test "a saved toss that waited past its express day stays as it was, and earns gold if it's remade" {
  tab = open_tab("/")
  tab.store(
    :local,
    "histories",
    `{"by_parcel":[["marmalade",{"recent":[` + late_toss + `],"best":` + late_toss + `}]]}`,
  )
  tab.reload()
  old_row = "No. 1 | Delivered | 2350 m/s at 105° | day 0 | 29° | 17 to 1110 days | 9.9 million km | 0.79 km/s | 675 | Use again"
  expect text_of(tab, ".stamp.delivered small") == "✓ Day 675"
    and text_of(tab, "tbody td") == old_row

  tab.click("Use again: toss 1")
  toss_and_skip(tab)
  for is_reloaded in [false, true] {
    if is_reloaded { tab.reload() }
    expect text_of(tab, ".stamp.express small") == "★ Day 650"
    expect text_of(tab, "tbody td")
      == "No. 2 | Express | 2350 m/s at 105° | day 0 | 29° | 17 to 1110 days | 10.0 million km | 0.69 km/s | 650 | Use again | {old_row}"
  }
}

// The game saved these before a toss could wait.
const old_hat = `{"speed":2200,"heading":150,"tilt":-40,"opens":50,"folds":530}`

const old_express = `{"number":1,"plan":`
  + old_hat
  + `,"label":{"verdict":"delivered","arrival_day":542,"arrival":{"km":2156933,"mps":1112},`
  + `"closest_day":542,"closest":{"km":2156933,"mps":1112}},"outcome":"express"}`

const old_histories =
  `{"by_parcel":[["sun_hat",{"recent":[` + old_express + `],"best":` + old_express + `}]]}`

const old_suitcases = `{"last_set":"marmalade","plans":[["sun_hat",`
  + old_hat
  + `],["marmalade",{"speed":500,"heading":30,"tilt":35,"opens":20,"folds":600}]]}`

test "stamps, rows and settings that were saved without a leaving day all leave on day 0" {
  tab = open_tab("/")
  tab.store(:local, "histories", old_histories)
  tab.store(:local, "suitcases", old_suitcases)
  tab.reload()
  expect settings(tab) == "500 30 35 20 600" and not tab.is_visible(lost_stamps_warning)
  pick(tab, "Mercury")
  expect settings(tab) == express_route(:sun_hat)
    and text_of(tab, ".stamp.express small") == "★ Day 542"
  expect text_of(tab, "tbody td")
    == "No. 1 | Express | 2200 m/s at 150° | day 0 | -40° | 50 to 530 days | 2.2 million km | 1.12 km/s | 542 | Use again"
  enter(tab, "Leaves day", "100")
  tab.click("Use again: toss 1")
  expect settings(tab) == express_route(:sun_hat)
}

test "saves from before the switch open in kilometers with no warning, and can be read in miles" {
  tab = open_tab("/")
  tab.store(:local, "histories", old_histories)
  tab.store(:local, "suitcases", old_suitcases.replace("600}", "600,\"leaves\":40}"))
  tab.reload()
  expect settings(tab) == to_mars_on_day_40 and tab.count(css(".warning, .toast")) == 0
  pick(tab, "Mercury")
  figures = ".stamp.express small, {cells_under("Closest")}, {cells_under("Speed")}"
  expect text_of(tab, figures) == "★ Day 542 | 2.2 million km | 1.12 km/s"
  tab.click("miles")
  expect text_of(tab, figures) == "★ Day 542 | 1.4 million mi | 2,490 mph"
}
