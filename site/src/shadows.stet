// Where sunlight doesn't reach. The chart draws the same shapes that the sail is tested against.
import ./vector { Vector }
import ./worlds { World, planets }

// A strip that points away from the sun, from `source`. Its half width changes evenly along it.
pub data Shadow { source: Vector, length: F64, near_half_width: F64, far_half_width: F64 }

// The Parasol hovers in one place near the sun, and darkens a quarter of the sky.
pub const parasol = Shadow {
  source: Vector { x: -0.24 },
  length: 4.0,
  near_half_width: 0.24,
  far_half_width: 4.24,
}

pub type Sky = clear | under_parasol

pub fn Sky.shadows(self, day: F64) -> List<Shadow> {
  var found = planets.map(planet => cast_by(planet, day))
  if self == :under_parasol { found.push(parasol) }
  found
}

fn cast_by(planet: World, day: F64) -> Shadow {
  Shadow {
    source: planet.position(day),
    length: planet.shadow_length,
    near_half_width: planet.radius,
    far_half_width: 0.0,
  }
}

pub fn Sky.is_dark(self, position: Vector, day: Int) -> Bool {
  @shadows(F64(day)).any(shadow => shadow.covers(position))
}

fn Shadow.direction(self) -> Vector { @source / @source.length() }

fn Shadow.covers(self, position: Vector) -> Bool {
  direction = @direction()
  offset = position - @source
  share = offset.dot(direction) / @length
  half_width = @near_half_width + (@far_half_width - @near_half_width) * share
  0.0 < share < 1.0 and offset.cross(direction).abs() < half_width
}

// The shadow's outline, anticlockwise.
pub fn Shadow.corners(self) -> List<Vector> {
  [
    Vector { y: @near_half_width },
    Vector { y: -@near_half_width },
    Vector { x: @length, y: -@far_half_width },
    Vector { x: @length, y: @far_half_width },
  ].map(corner => @source + corner.turned(@direction()))
}
