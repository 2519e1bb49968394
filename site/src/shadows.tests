import ./parcels { Parcel }
import ./reference { body_at }
import ./vector { polar }

test "it's dark behind the Earth, but not in front, beside or far beyond" {
  expect Sky.clear.is_dark(polar(1.2, -16.0), 0)
  expect not Sky.clear.is_dark(polar(0.9, -16.0), 0)
  expect not Sky.clear.is_dark(polar(1.2, -15.0), 0)
  expect not Sky.clear.is_dark(polar(1.36, -16.0), 0)
}

test "a shadow travels with its planet" {
  expect Sky.clear.is_dark(World.mars.position(200.0) * 1.1, 200)
  expect not Sky.clear.is_dark(World.mars.position(0.0) * 1.1, 200)
}

test "the Parasol darkens a quarter of the sky, when it's up" {
  expect Sky.under_parasol.is_dark(polar(2.0, each(136.0, 180.0, 224.0)), 0)
  expect not Sky.under_parasol.is_dark(polar(2.0, each(134.0, 0.0, 226.0)), 0)
  expect not Sky.under_parasol.is_dark(polar(0.22, 180.0), 0)
  expect not Sky.clear.is_dark(polar(2.0, 180.0), 0)
}

test "a shadow covers just what's inside its outline" (day: u16, x: i8, y: i8) {
  for shadow in Sky.under_parasol.shadows(F64(day)) {
    // The odd fractions keep the point off the edges, where rounding decides.
    point = shadow.source + Vector { x: F64(x) + 0.37, y: F64(y) + 0.11 } / 500.0
    corners = shadow.corners()
    is_inside =
      [0, 1, 2, 3].all(i => (corners[(i + 1) % 4] - corners[i]).cross(point - corners[i]) >= 0.0)
    expect shadow.covers(point) == is_inside
  }
}

test "each parcel's sky has the reference's shadows, behind every planet and far out" (day: u16) {
  (parcel, world) = (each(Parcel.all), each(World.all))
  sky = parcels.chart(parcel).sky
  center = world.position(F64(day))
  for out in -3..40 {
    for side in -10..10 {
      // The odd fractions keep the point off the edges, where rounding decides.
      offset = Vector { x: (F64(out) + 0.37) / 100.0, y: (F64(side) + 0.11) / 200.0 }
      point = center + offset.turned(center / center.length())
      expect sky.is_dark(point, day) == body_at(point, Vector {}).is_shaded(parcel, day)
    }
  }
}
