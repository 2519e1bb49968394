fn tosses_to_deliver(parcel: Parcel, first: Plan) -> Int {
  var voyage = Voyage(parcel, first), tosses = 1
  while not voyage.is_delivered() and tosses < 20 {
    voyage = Voyage(parcel, tip_for(voyage).applied(parcel, voyage.plan))
    tosses += 1
  }

  tosses
}

test "each of the almanac's routes is one tip from a delivery" {
  parcel = each(Parcel.all)
  expect tosses_to_deliver(parcel, almanac(parcel)) == 2
}

test "following the tips delivers every parcel, even from a hopeless start" {
  set_time_limit(120s)
  parcel = each(Parcel.all)
  first = each(
    parcels.first_plan(parcel),
    Plan { speed: 0, heading: 0, tilt: 0, opens: 0, folds: 0 },
    Plan { speed: 3000, heading: 180, tilt: -35, opens: 0, folds: 1000 },
  )
  expect tosses_to_deliver(parcel, first) <= 10
}
