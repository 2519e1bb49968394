import ./reference { body_at }
import ./units { mps_per_au_day }

test "the station goes round in a year, anticlockwise, at 29.8 km/s" {
  expect (World.station.motion(0).velocity.y * mps_per_au_day).is_near(29_785.0, 1.0)
  expect World.station.position(365.257 / 4.0).degrees().is_near(90.0, 0.01)
}

test "a year on Mars lasts 687 days" {
  expect World.mars.position(687.2).degrees().is_near(130.0, 0.05)
}

test "the comet swings between 1.216 and 2.584 AU" {
  distances = List.filled_by(960, day => World.comet.position(F64(day)).length())
  expect distances.all(it => 1.2159 < it < 2.5841)
  expect distances.any(it => it < 1.217) and distances.any(it => it > 2.583)
}

test "a world's velocity is the rate at which its position changes" (world: World, day: u16) {
  moved = world.position(F64(day) + 0.01) - world.position(F64(day) - 0.01)
  expect (moved / 0.02 - world.motion(day).velocity).length() < 1e-8
}

test "every world keeps to the reference's orbit for twelve years" {
  world = each(World.all)
  for day, expected in reference.orbit_of(world, 4381) {
    found = body_at(world.motion(day).position, world.motion(day).velocity)
    expect found.km_from(expected) < 1.0 and found.mps_from(expected) < 0.001
  }
}
