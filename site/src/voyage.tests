table express_route(parcel: Parcel) -> Plan {
  :marmalade => Plan { speed: 2200, heading: 90, tilt: 40, opens: 40, folds: 550 }
  :ice       => Plan { speed: 800, heading: 150, tilt: -40, opens: 0, folds: 230 }
  :sun_hat   => Plan { speed: 2200, heading: 150, tilt: -40, opens: 50, folds: 530 }
  :glove     => Plan { speed: 3000, heading: 5, tilt: -8, opens: 220, folds: 620 }
  :comb      => Plan { speed: 3000, heading: 15, tilt: 22, opens: 50, folds: 590 }
  :cake      => Plan { speed: 2200, heading: 30, tilt: 40, opens: 70, folds: 2040 }
}

test "every parcel can be delivered by its express day" {
  parcel = each(Parcel.all)
  voyage = Voyage(parcel, express_route(parcel))
  expect voyage.is_delivered() and voyage.label.arrival_day <= parcel.express_day
  expect voyage.last_day() == voyage.label.arrival_day
}

test "no parcel delivers itself before the player has changed anything" {
  parcel = each(Parcel.all)
  expect not Voyage(parcel, parcels.first_plan(parcel)).is_delivered()
}

// These figures come from a separate program, which used Runge-Kutta steps of an hour, polar
// coordinates and SI units. Like this one, it looked for shadows once a day.
test "labels agree with a much finer integration" {
  (parcel, plan, verdict, day, km, mps) = each(
    (
      Parcel.marmalade,
      Plan { speed: 800, heading: 60, tilt: 35, opens: 70, folds: 650 },
      delivery.Verdict.delivered,
      762,
      2_998_582,
      827,
    ),
    (
      Parcel.marmalade,
      Plan { speed: 500, heading: 30, tilt: 35, opens: 20, folds: 520 },
      delivery.Verdict.too_far,
      940,
      23_087_973,
      1342,
    ),
    (
      Parcel.ice,
      Plan { speed: 1500, heading: 150, tilt: -35, opens: 40, folds: 260 },
      delivery.Verdict.delivered,
      328,
      3_357_771,
      1901,
    ),
  )
  label = Voyage(parcel, plan).label
  expect label.verdict == verdict and (label.arrival_day - day).abs() <= 1
  expect (label.closest.km - km).abs() < 100_000 and (label.arrival.mps - mps).abs() < 30
}

test "a voyage that dives into the sun ends there" {
  voyage = Voyage(:sun_hat, Plan { speed: 0, heading: 0, tilt: -35, opens: 0, folds: 1095 })
  expect voyage.mishap() == :scorched and voyage.last_day() < 1095 and not voyage.is_delivered()
}

test "between two days the suitcase is between their positions" {
  voyage = Voyage(:ice, express_route(:ice))
  expect voyage.position(7.0) == voyage.log[7].position
  expect (voyage.position(7.5) * 2.0 - voyage.log[7].position - voyage.log[8].position).length()
    < 1e-12
  expect voyage.position(F64(voyage.last_day())) == voyage.log[voyage.last_day()].position
}
