// A second solar system to check the first against. It has its own constants, works in meters,
// seconds and polar coordinates, and takes Runge-Kutta steps of an hour. It must call none of the
// game's physics, or one slip would change both.
import ./parcels { Parcel }
import ./plan { Plan }
import ./vector { Vector }
import ./worlds { World }

const au = 1.495978707e11
const sun_gm = 1.32712440041e20
const hour = 3600.0
const day_length = 24.0 * hour

// `outward` and `forward` are speeds, and `angle` is in radians.
pub data Body { radius: F64, angle: F64, outward: F64, forward: F64 }
pub Body is vector

// From the game's AU and days.
pub fn body_at(position: Vector, velocity: Vector) -> Body {
  angle = position.y.atan2(position.x)
  Body {
    radius: position.x.hypot(position.y) * au,
    angle,
    outward: (velocity.x * angle.cos() + velocity.y * angle.sin()) * au / day_length,
    forward: (velocity.y * angle.cos() - velocity.x * angle.sin()) * au / day_length,
  }
}

// Where each world is on day 0.
table start_of(world: World) -> Body {
  :mercury       => circling(0.387, 200.0)
  :venus         => circling(0.723, 250.0)
  :earth         => circling(1.0, -16.0)
  :mars          => circling(1.524, 130.0)
  :station       => circling(1.0, 0.0)
  :lost_property => circling(1.0, 180.0)
  :comet         => comet_start()
  :ceres         => circling(2.77, 110.0)
}

fn circling(radius_au: F64, degrees: F64) -> Body {
  radius = radius_au * au
  Body { radius, angle: degrees.to_radians(), outward: 0.0, forward: (sun_gm / radius).sqrt() }
}

// The comet is flown on from its perihelion, three eighths of a lap before day 0.
fn comet_start() -> Body {
  size = 1.9 * au
  lap = 360.0.to_radians() * (size * size * size / sun_gm).sqrt()
  var comet = circling(1.9 * (1.0 - 0.36), -10.0)
  comet.forward *= (1.0 + 0.36).sqrt()
  for _ in 0..2000 { comet = comet.stepped(lap * 3.0 / 8.0 / 2000.0, none) }
  comet
}

// `tilt` is in radians, and is none if there's no push.
fn Body.rates(self, tilt: F64?) -> Body {
  pull = sun_gm / (@radius * @radius)
  (out, ahead) = match tilt {
    some(it) => (0.06 * it.cos().powi(3), 0.06 * it.cos().powi(2) * it.sin())
    none => (0.0, 0.0)
  }

  Body {
    radius: @outward,
    angle: @forward / @radius,
    outward: @forward * @forward / @radius - pull + out * pull,
    forward: -@outward * @forward / @radius + ahead * pull,
  }
}

fn Body.stepped(self, seconds: F64, tilt: F64?) -> Body {
  first = @rates(tilt)
  second = (self + first * (seconds / 2.0)).rates(tilt)
  third = (self + second * (seconds / 2.0)).rates(tilt)
  fourth = (self + third * seconds).rates(tilt)
  self + (first + second * 2.0 + third * 2.0 + fourth) * (seconds / 6.0)
}

// The suitcase on each day from its leaving day. As in the game, a day's light holds from twelve
// hours before it until twelve hours after. The caller says which days are lit, since a hair's
// difference at a shadow's edge would otherwise add or drop a whole day's push.
pub fn flight_of(plan: Plan, is_lit: [Bool]) -> List<Body> {
  heading = F64(plan.heading).to_radians()
  var body = orbit_of(:station, plan.leaves + 1)[plan.leaves]
  body.outward += F64(plan.speed) * heading.sin()
  body.forward += F64(plan.speed) * heading.cos()
  path_from(body, plan.tilt, is_lit)
}

pub fn orbit_of(world: World, days: Size) -> List<Body> {
  path_from(start_of(world), 0, List.filled(days, false))
}

pub fn path_from(start: Body, degrees: Int, is_lit: [Bool]) -> List<Body> {
  tilt = F64(degrees).to_radians()
  var body = start, path: List<Body> = [start]
  for hours in 0..24 * (is_lit.size - 1) {
    body = body.stepped(hour, if is_lit[(hours + 12) / 24] { tilt } else { none })
    if hours % 24 == 23 { path.push(body) }
  }

  path
}

pub fn Body.km_from(self, other: Body) -> F64 {
  turn = other.angle - @angle
  (other.radius * turn.cos() - @radius).hypot(other.radius * turn.sin()) / 1000.0
}

pub fn Body.mps_from(self, other: Body) -> F64 {
  turn = other.angle - @angle
  outward = other.outward * turn.cos() - other.forward * turn.sin()
  forward = other.outward * turn.sin() + other.forward * turn.cos()
  (outward - @outward).hypot(forward - @forward)
}

// The speed that the sun's pull adds in a day, in meters a second.
pub fn Body.daily_pull(self) -> F64 { sun_gm / (@radius * @radius) * day_length }

// A planet's shadow is a cone, and the comet's chart also has the Parasol's quarter of the sky.
pub fn Body.is_shaded(self, parcel: Parcel, day: Int) -> Bool {
  (radius, angle) = (@radius / au, @angle)
  if parcel == :comb and -radius * angle.cos() > max(0.24, (radius * angle.sin()).abs()) {
    return true
  }

  cones: List<(World, F64, F64)> = [
    (:mercury, 0.025, 0.15), (:venus, 0.04, 0.25), (:earth, 0.04, 0.35), (:mars, 0.035, 0.3),
  ]
  cones.any(((planet, half_width, length)) => {
    start = start_of(planet)
    turn = angle - start.angle - start.forward / start.radius * F64(day) * day_length
    behind = radius * turn.cos() - start.radius / au
    behind > 0.0 and (radius * turn.sin()).abs() < half_width * (1.0 - behind / length)
  })
}
