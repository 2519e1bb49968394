import ./reference { body_at }
import ./routes {
  express_route, from_the_shade, into_the_sun, plan_of, to_mars, to_mars_early, to_mars_later,
  to_mars_on_day_40, to_mercury_still_nearing, to_venus_a_day_late, to_venus_just_in_time,
  to_venus_on_day_550,
}

test "every parcel can be delivered by its express day" {
  parcel = each(Parcel.all)
  voyage = Voyage(parcel, plan_of(express_route(parcel)))
  expect voyage.is_delivered() and voyage.label.arrival_day <= parcel.express_day
  expect voyage.last_day() == voyage.label.arrival_day
}

test "no parcel delivers itself before the player has changed anything" {
  parcel = each(Parcel.all)
  expect not Voyage(parcel, parcels.first_plan(parcel)).is_delivered()
}

// Flies the plan again in reference.tests, and compares each day's readings, and then the labels.
fn compare_with_reference(parcel: Parcel, plan: Plan) {
  log = flight.fly(plan, parcels.chart(parcel))
  suitcase = reference.flight_of(plan, log.map(entry => entry.light == :sunlit))
  world = reference.orbit_of(parcel.world, plan.leaves + log.size)[plan.leaves..]
  finer = List.filled_by(log.size, elapsed => Reading {
    km: suitcase[elapsed].km_from(world[elapsed]).to_int_clamped(0, 1 << 40),
    mps: suitcase[elapsed].mps_from(world[elapsed]).to_int_clamped(0, 1 << 40),
  })

  voyage = Voyage(parcel, plan)
  for elapsed, reading in voyage.readings {
    expect (reading.km - finer[elapsed].km).abs() < 50_000
      and (reading.mps - finer[elapsed].mps).abs() < 30
  }

  // Here the days before the toss are judged too, as ones on which the suitcase is nowhere near.
  waiting = List.filled(plan.leaves, Reading { km: 1 << 50, mps: 1 << 50 })
  (label, expected) =
    (voyage.label, delivery.judge(waiting + finer, 0, parcels.terms(parcel), parcel.express_day))
  expect (label.verdict, label.arrival_day, label.closest_day)
    == (expected.verdict, expected.arrival_day, expected.closest_day)
}

test "each parcel's first plan and express route agree with the reference" {
  parcel = each(Parcel.all)
  compare_with_reference(parcel, each(parcels.first_plan(parcel), plan_of(express_route(parcel))))
}

test "waits that begin before, on and after the express day agree with the reference" {
  (parcel, plan, day) = each(
    (Parcel.marmalade, plan_of(to_mars_early), 650),
    (Parcel.marmalade, plan_of("800 60 35 70 650"), 650),
    (Parcel.marmalade, plan_of(to_mars), 732),
    (Parcel.ice, plan_of(to_venus_just_in_time), 270),
    (Parcel.ice, plan_of(to_venus_a_day_late), 313),
    (Parcel.sun_hat, plan_of(to_mercury_still_nearing), 600),
  )
  expect Voyage(parcel, plan).last_day() == day
  compare_with_reference(parcel, plan)
}

// Small errors add up over many laps near the sun, so for any plan at all, the reference starts
// afresh from each day of the log. A full push is 6% of the sun's pull, or sixty times the
// tolerance.
fn compare_each_day(parcel: Parcel, plan: Plan) {
  log = flight.fly(plan, parcels.chart(parcel))
  bodies = log.map(entry => body_at(entry.position, entry.velocity))
  is_lit = List.filled_by(
    log.size,
    elapsed => plan.opens <= elapsed < plan.folds
      and not bodies[elapsed].is_shaded(parcel, plan.leaves + elapsed),
  )
  for elapsed in 1..log.size {
    expected =
      reference.path_from(bodies[elapsed - 1], plan.tilt, is_lit[elapsed - 1..elapsed + 1])[1]

    // The game's error is worst when the light changes. It's then an eighth of a day's push in
    // position, and in speed, up to a quarter of it for each radian that the suitcase goes in a
    // day.
    full_push = 0.06 * expected.daily_pull()
    radians = log[elapsed].velocity.length() / log[elapsed].position.length()
    expect bodies[elapsed].km_from(expected) < full_push * 86.4 / 6.0
    expect bodies[elapsed].mps_from(expected) < full_push * radians / 3.0
  }
}

test "each day of any flight has the reference's shadows, push and gravity" (
  parcel: Parcel,
  plan: Plan,
) {
  compare_each_day(parcel, plan)
}

test "each day of a late dive into the sun has the reference's shadows, push and gravity" {
  plan = plan_of(into_the_sun)
  expect Voyage(:sun_hat, plan).outcome() == :scorched and Voyage(:sun_hat, plan).last_day() == 802
  compare_each_day(:sun_hat, plan)
}

// These figures come from an earlier program like reference.tests, which wasn't kept. It let
// every wait run its course, as an express day of 0 does here.
test "labels agree with a much finer integration" {
  (parcel, plan, verdict, day, km, mps) = each(
    (
      Parcel.marmalade,
      Plan { speed: 800, heading: 60, tilt: 35, opens: 70, folds: 650 },
      delivery.Verdict.delivered,
      762,
      2_998_582,
      827,
    ),
    (
      Parcel.marmalade,
      Plan { speed: 500, heading: 30, tilt: 35, opens: 20, folds: 520 },
      delivery.Verdict.too_far,
      940,
      23_087_973,
      1342,
    ),
    (
      Parcel.ice,
      Plan { speed: 1500, heading: 150, tilt: -35, opens: 40, folds: 260 },
      delivery.Verdict.delivered,
      328,
      3_357_771,
      1901,
    ),
  )
  compare_with_reference(parcel, plan)
  readings = readings_of(flight.fly(plan, parcels.chart(parcel)), parcel.world, 0)
  label = delivery.judge(readings, 0, parcels.terms(parcel), 0)
  expect label.verdict == verdict and (label.arrival_day - day).abs() <= 1
  expect (label.closest.km - km).abs() < 100_000 and (label.arrival.mps - mps).abs() < 30
}

test "a voyage that dives into the sun ends there" {
  voyage = Voyage(:sun_hat, Plan { speed: 0, heading: 0, tilt: -35, opens: 0, folds: 1095 })
  expect voyage.mishap() == :scorched and voyage.last_day() < 1095 and not voyage.is_delivered()
}

test "between two days the suitcase is between their positions" {
  voyage = Voyage(:ice, plan_of(express_route(:ice)))
  expect voyage.position(7.0) == voyage.log[7].position
  expect (voyage.position(7.5) * 2.0 - voyage.log[7].position - voyage.log[8].position).length()
    < 1e-12
  expect voyage.position(F64(voyage.last_day())) == voyage.log[voyage.last_day()].position
}

// This changes if any bit of any day's position or velocity does.
fn fingerprint(voyage: Voyage) -> u64 {
  var print = u64(0)
  for entry in voyage.log {
    for part in [entry.position.x, entry.position.y, entry.velocity.x, entry.velocity.y] {
      print = print *% 31 +% part.bits()
    }
  }

  print
}

// The game gave these for the first plan and the express route, before a toss could wait.
table old_fingerprints(parcel: Parcel) -> (u64, u64) {
  :marmalade => (6245512628712958502, 563756545237558666)
  :ice       => (12243979087804489233, 8187727487949797018)
  :sun_hat   => (7909416180066599465, 4145435595989537897)
  :glove     => (1529911657026013354, 13794004578314972205)
  :comb      => (11513318192012148870, 2830876622693535757)
  :cake      => (13645016552697221131, 3690731351895525496)
}

test "links that leave on day 0 keep their flights, to the last bit" {
  parcel = each(Parcel.all)
  (first, express) = old_fingerprints(parcel)
  expect fingerprint(Voyage(parcel, parcels.first_plan(parcel))) == first
  expect fingerprint(Voyage(parcel, plan_of(express_route(parcel)))) == express
}

test "tosses that wait agree with the reference, and end on a day of the calendar" {
  (parcel, route, outcome, day) = each(
    (Parcel.marmalade, to_mars_on_day_40, Outcome.delivered, 769),
    (Parcel.marmalade, to_mars_later, Outcome.express, 422),
    (Parcel.ice, to_venus_on_day_550, Outcome.delivered, 811),
    (Parcel.ice, "0 0 0 0 0 800", Outcome.too_far, 1095),
    (Parcel.comb, from_the_shade, Outcome.too_far, 2555),
  )
  plan = plan_of(route)
  expect Voyage(parcel, plan).outcome() == outcome and Voyage(parcel, plan).last_day() == day
  compare_with_reference(parcel, plan)
}

test "any toss starts from the reference's station on its leaving day" (plan: Plan) {
  first = Voyage(:ice, plan).entry_on(plan.leaves)
  (found, expected) =
    (body_at(first.position, first.velocity), reference.flight_of(plan, [false])[0])
  expect found.km_from(expected) < 1.0 and found.mps_from(expected) < 0.001
}
