fn Trip.go(edit self, samples: Size, pace: Pace) {
  for _ in 0..samples { @advance(pace) }
}

test "a note reaches End after Time, and not a sample sooner, and stays there" {
  (time, rate) = (each(5, 100, 800), each(3_000, 44_100, 48_000, 192_000))
  pace = Pace.of(time, false, rate)
  var trip = Trip()
  trip.go(time * rate / 100 - 1, pace)
  expect trip.place() < leg
  for samples in [1, 1, 1000] {
    trip.go(samples, pace)
    expect trip.place() == leg
  }
}

type Change { time: Time, returns: Bool, samples: u8 }

// The model is in stops and seconds, and turns round by reflection.
test "through any changes of Time and Return, a note goes on from where it is" (
  changes: List<Change>,
) {
  var trip = Trip(), stops = 0.0, heading = 1.0
  for change in changes {
    samples = 9 * Int(change.samples) + 1
    trip.go(samples, Pace.of(change.time, change.returns, 3_001))
    if not change.returns { heading = 1.0 }
    stops += heading * 16.0 * (F64(samples) / 3_001.0) / (F64(change.time) / 100.0)
    if not change.returns { stops = min(stops, 16.0) }
    while not (0.0 <= stops <= 16.0) {
      stops = if stops < 0.0 { -stops } else { 32.0 - stops }
      heading = -heading
    }

    expect (F64(trip.place()) / F64(stop_length) - stops).abs() < 1e-4
    expect (F64(trip.nearest_stop()) - stops).abs() < 0.5001
  }
}

test "a parked note stays at its stop" (stop: Stop, pace: Pace) {
  var trip = Trip.parked_at(stop)
  trip.go(10, pace)
  expect trip.nearest_stop() == stop and trip.place() == stop * stop_length
}
