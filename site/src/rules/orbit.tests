test "an orbit stops at the rim, and is pushed inward as it grows" {
  orbit = Orbit { radius: 200 }.moved_to(Point { x: 3000.0, y: -4000.0 })
  expect (orbit.x, orbit.y) == (480, -640)
  expect orbit.resized(500) == Orbit { x: 300, y: -400, radius: 500 }
  expect orbit.resized(0) == Orbit { x: 480, y: -640, radius: 20 }
}

test "no move or resize takes an orbit off the glass" (orbit: Orbit, x: i16, y: i16, radius: i16) {
  moved = orbit.moved_to(Point { x: F64(x) / 7.0, y: F64(y) / 7.0 }).resized(radius)
  for i in 0..24 { expect moved.point_at(F64(i) / 24.0).length() < 1000.001 }
}

test "a lap starts at the long axis and goes clockwise" {
  orbit = Orbit { x: 100, y: 50, radius: 200, squeeze: 75, tilt: 90 }
  expect (orbit.point_at(0.0) - Point { x: 300.0, y: 50.0 }).length() < 0.001
  expect (orbit.point_at(0.25) - Point { x: 100.0, y: 100.0 }).length() < 0.001
}

test "the readings are evenly spaced along the orbit that's drawn" (
  drawn: Orbit,
  repeats: Repeats,
) {
  readings = repeats * readings_per_wedge
  for orbit in [drawn, Orbit { ..drawn, x: 0, y: 0 }, Orbit { ..drawn, x: 0, y: 0, squeeze: 0 }] {
    for reading in 0..readings by 97 {
      expected = orbit.point_at(F64(reading) / F64(readings))
      expect (orbit.spot_at(reading, repeats).point(repeats) - expected).length() < 1e-10
    }
  }
}
