// The ellipses that worlds follow.
import ./units { sun_gravity }
import ./vector { Vector, polar }

pub data Motion { position: Vector, velocity: Vector }

// Angles are in degrees. `size` is half the long axis, in AU, `perihelion` is the direction of the
// point nearest the sun, and `phase` is the mean anomaly on day 0.
pub data Orbit { size: F64, eccentricity: F64 = 0.0, perihelion: F64 = 0.0, phase: F64 }

pub fn Orbit.half_width(self) -> F64 { @size * (1.0 - @eccentricity * @eccentricity).sqrt() }

pub fn Orbit.center(self) -> Vector { polar(-@size * @eccentricity, @perihelion) }

pub fn Orbit.on_day(self, day: F64) -> Motion {
  radians_a_day = (sun_gravity / (@size * @size * @size)).sqrt()
  angle = eccentric_anomaly(@phase.to_radians() + radians_a_day * day, @eccentricity)
  (cos, sin) = (angle.cos(), angle.sin())
  rate = radians_a_day / (1.0 - @eccentricity * cos)
  turn = polar(1.0, @perihelion)

  Motion {
    position: Vector { x: @size * (cos - @eccentricity), y: @half_width() * sin }.turned(turn),
    velocity: Vector { x: -@size * sin, y: @half_width() * cos }.turned(turn) * rate,
  }
}

// Solves Kepler's equation by Newton's method.
fn eccentric_anomaly(mean_anomaly: F64, eccentricity: F64) -> F64 {
  if eccentricity == 0.0 { return mean_anomaly }

  var angle = mean_anomaly
  for _ in 0..5 {
    error = angle - eccentricity * angle.sin() - mean_anomaly
    angle -= error / (1.0 - eccentricity * angle.cos())
  }

  angle
}
