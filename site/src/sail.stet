// The push that sunlight gives a flat, perfect mirror.
import ./units { sun_gravity }
import ./vector { Vector }

pub const max_tilt = 80

// The angle from the sun's rays to the sail's axis, in degrees. A positive tilt leans the push
// forward along the orbit, and a negative one leans it back.
pub type Tilt = Int where -max_tilt <= it <= max_tilt

pub type Light = folded | shadowed | sunlit

// The push on a sail that faces the sun squarely, as a share of the sun's pull on it.
pub const lightness = 0.06

// The push as a share of the strongest possible, where x is away from the sun and y is forward.
// A tilted mirror catches less light, and takes a more glancing blow from it, so the cosine counts
// twice.
pub fn lean(tilt: Tilt) -> Vector {
  claim 0.001 <= result.x <= 1.001 and result.y.abs() <= 1.001
  claim if tilt > 0 { result.y >= 0.001 }
  claim if tilt < 0 { result.y <= -0.001 }

  axis = axes[tilt + max_tilt]
  axis * (axis.x * axis.x)
}

// The direction of the sail's axis at each tilt. It's worked out at build time, so that a proof can
// rest on the very numbers that are used.
const axes: List<Vector> =
  List.filled_by(2 * max_tilt + 1, i => vector.polar(1.0, F64(i - max_tilt)))

// Anywhere from a hundredth of an AU to a hundred, which is far more than any chart covers.
pub spec fn is_in_solar_system(position: Vector) -> Bool {
  position.x.abs() <= 100.0 and position.y.abs() <= 100.0 and position.dot(position) >= 1e-4
}

// Orbits are anticlockwise, so a positive tilt drives the orbit on, and a negative one brakes it.
pub spec fn leans_with(tilt: Tilt, position: Vector, acceleration: Vector) -> Bool {
  (tilt <= 0 or position.cross(acceleration) > 0.0)
    and (tilt >= 0 or position.cross(acceleration) < 0.0)
}

// The acceleration that sunlight gives a sail at this position.
pub fn push(position: Vector, tilt: Tilt, light: Light) -> Vector {
  // A folded or shadowed sail gets no push.
  claim if light != :sunlit { result == Vector {} }

  // Sunlight never pulls the sail toward the sun. It always pushes it away.
  claim if light == :sunlit and is_in_solar_system(position) { result.dot(position) > 0.0 }
  claim if light == :sunlit and is_in_solar_system(position) { leans_with(tilt, position, result) }

  if light != :sunlit { return Vector {} }
  squared = position.dot(position)
  strength = lightness * sun_gravity / (squared * squared.sqrt())
  position.turned(lean(tilt)) * strength
}
