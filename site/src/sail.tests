const at_station = Vector { x: 1.0 }

test "a sail that faces the sun is pushed straight out, by 6% of the sun's pull" {
  found = push(at_station, 0, :sunlit)
  expect found.x.is_near(1.7755e-5, 1e-9) and found.y == 0.0
}

test "at 60 degrees the push is a quarter as strong, and follows the sail's axis" {
  found = push(Vector { y: 1.0 }, 60, :sunlit)
  expect found.length().is_near(1.7755e-5 / 4.0, 1e-9)
  expect found.degrees().is_near(150.0, 1e-9)
}

test "twice as far from the sun, the push is a quarter as strong" (tilt: Tilt) {
  near = push(at_station, tilt, :sunlit).length()
  far = push(at_station * 2.0, tilt, :sunlit).length()
  expect (near / far).is_near(4.0, 1e-9)
}

test "the push leans the way of the tilt, and leans hardest at 35 degrees" (tilt: Tilt) {
  expect lean(tilt).y.sign() == F64(tilt).sign()
  expect lean(tilt).y <= lean(35).y
}
