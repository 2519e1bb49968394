import ./parcels { Parcel }
import ./sail { Tilt }

const two_years = Chart { radius: 3.0, last_day: 730 }
const drifting = Plan { speed: 0, heading: 0, tilt: 0, opens: 0, folds: 0 }
const sailing = Plan { ..drifting, tilt: 35, folds: 730 }

// Half the long axis of the orbit that the suitcase would keep if it folded now.
fn orbit_size(entry: Entry) -> F64 {
  1.0 / (2.0 / entry.position.length() - entry.velocity.dot(entry.velocity) / sun_gravity)
}

test "a suitcase that's just let go stays by the station for twelve years" {
  log = fly(drifting, Chart { radius: 3.0, last_day: 4380 })
  expect log.size == 4381
  for day, entry in log {
    expect (entry.position - World.station.motion(day).position).length() < 0.01
  }
}

test "a throw adds to the station's velocity, and 90 degrees is away from the sun" {
  ahead = fly(Plan { ..drifting, speed: 1000 }, two_years)[0].velocity * mps_per_au_day
  expect (ahead - Vector { y: 30_785.0 }).length() < 1.0
  out = fly(Plan { ..drifting, speed: 1000, heading: 90 }, two_years)[0].velocity * mps_per_au_day
  expect (out - Vector { x: 1000.0, y: 29_785.0 }).length() < 1.0
}

// On a slow spiral, size^1.5 changes by 3 * 0.06 * cos²35° * sin 35° * 2π = 0.435 a year.
test "one tilt spirals out and the other drops sunward, at the rate that theory gives" {
  expect orbit_size(fly(sailing, two_years)[730]).is_near(1.87.pow(2.0 / 3.0), 0.03)
  inward = fly(Plan { ..sailing, tilt: -35 }, two_years)
  expect orbit_size(inward[365]).is_near(0.565.pow(2.0 / 3.0), 0.03)
}

// The sun's gravity leaves this alone, so it changes only with the sail's sideways push.
fn angular_momentum(entry: Entry) -> F64 { entry.position.cross(entry.velocity) }

// On a slow spiral, the cube of the angular momentum changes steadily. The sail's outward push
// weakens the sun's pull, which widens the orbit and so slows that change a little.
test "every tilt winds the orbit at the rate that theory gives" {
  for tilt in -80..=80 {
    (cos, sin) = (F64(tilt).to_radians().cos(), F64(tilt).to_radians().sin())
    expected = 3.0 * 0.06 * cos * cos * sin * (1.0 - 0.06 * cos.powi(3)) * 360.0.to_radians()
    log = fly(Plan { ..sailing, tilt }, two_years)
    found = (angular_momentum(log[365]) / angular_momentum(log[0])).powi(3) - 1.0
    lit_share = F64(log[..365].count(entry => entry.light == :sunlit)) / 365.25
    expect found.is_near(expected * lit_share, 0.02 * expected.abs() + 1e-9)
  }
}

// The average distance from the sun on each whole lap.
fn lap_distances(log: [Entry]) -> List<F64> {
  var laps = List<F64>(), from = 0
  for day in 1..log.size {
    if log[day - 1].position.y < 0.0 <= log[day].position.y {
      laps.push(log[from..day].sum(entry => entry.position.length()) / F64(day - from))
      from = day
    }
  }

  laps
}

test "each lap is wider than the last at every forward tilt, and tighter at every backward one" {
  for tilt in -80..=80 {
    laps = lap_distances(
      fly(Plan { ..sailing, tilt, folds: 1825 }, Chart { radius: 3.3, last_day: 1825 })
    )
    expect laps.size >= 2
    for i in 1..laps.size {
      growth = laps[i] - laps[i - 1]
      expect (growth > 0.005, growth < -0.005) == (tilt > 0, tilt < 0)
    }
  }
}

test "the tilt of a sail that never opens makes no difference" (tilt: Tilt) {
  expect fly(Plan { ..drifting, tilt }, two_years) == fly(drifting, two_years)
}

test "the sail is open from its opening day until the day before it folds" {
  log = fly(Plan { ..sailing, opens: 10, folds: 20 }, two_years)
  expect [9, 10, 19, 20].map(day => log[day].light) == [:folded, :sunlit, :sunlit, :folded]
}

test "an orbit stops growing in the Parasol's shadow, and after the sail folds" {
  log = fly(Plan { ..sailing, folds: 400 }, Chart { ..two_years, sky: :under_parasol })
  expect log[170..270].all(entry => entry.light == :shadowed)
  expect orbit_size(log[170]).is_near(orbit_size(log[269]), 1e-4)
  expect orbit_size(log[400]) > orbit_size(log[269]) + 0.01
  expect orbit_size(log[400]).is_near(orbit_size(log[730]), 1e-4)
}

test "a flight ends on the first day that it's too near the sun, or off the chart" {
  chart = Chart { radius: 1.3, last_day: 2000 }
  (tilt, mishap) = each((-35, Mishap.scorched), (35, Mishap.lost))
  log = fly(Plan { ..sailing, tilt, folds: 2000 }, chart)
  expect log.filter_map(entry => chart.mishap_at(entry.position)) == [mishap]
  expect chart.mishap_at(log[log.size - 1].position) == mishap
}

test "no flight leaves the region that the proof about sunlight covers" (plan: Plan) {
  log = fly(plan, Chart { radius: 3.3, last_day: 1500 })
  expect log.all(entry => 0.1 < entry.position.length() < 3.4)
}

// The proof calls the anticlockwise side "forward".
test "no throw or tilt turns an orbit clockwise, on any parcel's chart" (
  parcel: Parcel,
  plan: Plan,
) {
  log = fly(plan, parcels.chart(parcel))
  expect log.all(entry => angular_momentum(entry) > 0.0 and 0.1 < entry.position.length() < 3.4)
}

// The claims about where a flight ends take this function's word for it.
test "a suitcase is scorched within 0.2 AU of the sun, and lost beyond the rim" (degrees: i16) {
  expect [0.199, 0.201, 2.999, 3.001].map(au => two_years.mishap_at(polar(au, F64(degrees))))
    == [some(Mishap.scorched), none, none, some(Mishap.lost)]
}
