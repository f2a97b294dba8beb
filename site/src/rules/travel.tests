import math { tau }
import ./geometry { Point }

test "End begins as Start at half its size, or the smallest" {
  (radius, half) = each((480, 240), (41, 21), (39, 20), (20, 20))
  start = Orbit { x: 100, y: -50, radius, squeeze: 30, tilt: 70 }
  expect Travel {}.switched(true, start).end_for(start) == Orbit { ..start, radius: half }
}

test "End is remembered while Travel is off, and follows only Start's tilt" (
  first: Orbit,
  later: Orbit,
) {
  travel = Travel {}.switched(true, first).switched(false, first).switched(true, later)
  expect travel.end_for(later) == Orbit { ..first.shrunk(1.0), tilt: later.tilt }
}

test "the stops go in equal steps, rounded toward zero, and don't snap" {
  start = Orbit { radius: 480, tilt: 40 }
  end = Orbit { x: 160, y: -30, radius: 205, squeeze: 30, tilt: 40 }
  expect stop_between(start, end, 0) == start and stop_between(start, end, 16) == end
  expect stop_between(start, end, 1) == Orbit { x: 10, y: -1, radius: 462, squeeze: 1, tilt: 40 }
  expect stop_between(start, end, 8) == Orbit { x: 80, y: -15, radius: 342, squeeze: 15, tilt: 40 }
}

test "every stop is on the glass, even between two orbits that touch the rim" (
  start: Orbit,
  end: Orbit,
  bearing: u8,
  apart: u8,
) {
  toward = tau * F64(bearing) / 256.0
  from = start.moved_to(Point.toward(toward, 2000.0))
  to = end.moved_to(Point.toward(toward + F64(apart) / 256.0, 2000.0))
  for stop in 0..=last_stop {
    orbit = stop_between(from, to, stop)
    expect orbit.center().length() + F64(orbit.radius) <= 1000.0
  }
}
