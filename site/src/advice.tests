fn tosses_to_deliver(parcel: Parcel, first: Plan) -> Int {
  var voyage = Voyage(parcel, first), tosses = 1
  while not voyage.is_delivered() and tosses < 20 {
    voyage = Voyage(parcel, tip_for(voyage).applied(parcel, voyage.plan))
    tosses += 1
  }

  tosses
}

test "each of the almanac's routes is one tip from a delivery" {
  parcel = each(Parcel.all)
  expect tosses_to_deliver(parcel, almanac(parcel)) == 2
}

test "following the tips delivers every parcel, even from a hopeless start" {
  set_time_limit(120s)
  parcel = each(Parcel.all)
  first = each(
    parcels.first_plan(parcel),
    Plan { speed: 0, heading: 0, tilt: 0, opens: 0, folds: 0 },
    Plan { speed: 3000, heading: 180, tilt: -35, opens: 0, folds: 1000 },
    Plan { ..parcels.first_plan(parcel), leaves: 800 },
  )
  expect tosses_to_deliver(parcel, first) <= 10
}

test "a tip's words say just what it sets" {
  plan = Plan { speed: 500, heading: 30, tilt: 35, opens: 20, folds: 520 }
  (tip, words, expected) = each(
    (Tip.set(:speed, 650), "Try a throw of 650 m/s.", Plan { ..plan, speed: 650 }),
    (Tip.set(:heading, -45), "Try throwing at -45°.", Plan { ..plan, heading: -45 }),
    (Tip.set(:tilt, 38), "Try a tilt of 38°.", Plan { ..plan, tilt: 38 }),
    (Tip.set(:opens, 50), "Try opening after 50 days.", Plan { ..plan, opens: 50 }),
    (Tip.set(:folds, 460), "Try folding after 460 days.", Plan { ..plan, folds: 460 }),
    (Tip.set(:leaves, 40), "Try leaving on day 40.", Plan { ..plan, leaves: 40 }),
    (
      Tip.shift_timer(30),
      "Try opening and folding 30 days later.",
      Plan { ..plan, opens: 50, folds: 550 },
    ),
    (
      Tip.shift_timer(-1),
      "Try opening and folding 1 day earlier.",
      Plan { ..plan, opens: 19, folds: 519 },
    ),
  )
  expect tip.words() == words and tip.applied(:marmalade, plan) == expected
}

test "the clerk tries other leaving days, both later and earlier, within the limits" {
  plan = Plan { speed: 500, heading: 30, tilt: 35, opens: 20, folds: 600, leaves: 700 }
  tips = candidates(:marmalade, plan)
  expect List.filled_by(2000, i => i - 500).filter(day => tips.has(:set(:leaves, day)))
    == [300, 550, 640, 670, 690, 710, 730, 760, 800]
}

test "the almanac's routes leave on day 0" (parcel: Parcel, plan: Plan) {
  expect Tip.start_over.applied(parcel, plan).leaves == 0
}
