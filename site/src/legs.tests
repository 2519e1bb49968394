test "legs cover every day once, in that day's light" (lights: List<Light>) {
  log = lights.map(light => Entry {
    position: Vector {},
    velocity: Vector {},
    light,
    push: Vector {},
  })

  legs = legs_of(log, 3)
  expect legs.flat_map(leg => List.filled(leg.to - leg.from, leg.light))
    == lights[..max(lights.size - 1, 0)]
  expect legs.all(leg => 1 <= leg.to - leg.from <= 3)
}
