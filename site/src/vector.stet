// A position, a velocity or an acceleration in the plane of the planets. The sun is at the origin,
// and everything orbits it anticlockwise.
pub data Vector { x: F64 = 0.0, y: F64 = 0.0 }
pub Vector is vector

pub fn polar(length: F64, degrees: F64) -> Vector {
  angle = degrees.to_radians()
  Vector { x: length * angle.cos(), y: length * angle.sin() }
}

pub fn Vector.dot(self, other: Vector) -> F64 { @x * other.x + @y * other.y }

// This is positive if `other` lies anticlockwise of this vector.
pub fn Vector.cross(self, other: Vector) -> F64 { @x * other.y - @y * other.x }

pub fn Vector.length(self) -> F64 { @dot(self).sqrt() }
pub fn Vector.degrees(self) -> F64 { @y.atan2(@x).to_degrees() }

// Turns this vector by the angle of `turn`, and scales it by the length of `turn`.
pub fn Vector.turned(self, turn: Vector) -> Vector {
  Vector { x: @x * turn.x - @y * turn.y, y: @y * turn.x + @x * turn.y }
}
