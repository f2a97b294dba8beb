import math { tau }

// A second of 100 Hz in both ears, at 8,000 samples a second.
fn hum(height: F64) -> List<F32> {
  List.filled_by(16_000, i => F32(height * (tau * F64(i / 2) / 80.0).sin()))
}

test "sound that's too loud is turned down to full scale, and keeps its shape" {
  var limiter = Limiter(8_000.0), block = hum(each(1.1, 3.0, 50.0))
  limiter.fill(edit block)
  expect block.all(sample => sample.abs() <= 1.0)
  for i, expected in hum(1.0) {
    if i >= 160 { expect (block[i] - expected).abs() < 0.01 }
  }
}

test "within a second of a loud chord, quiet sound is left exactly as it is" {
  var limiter = Limiter(8_000.0), loud = hum(3.0), after = hum(0.9), later = hum(0.9)
  limiter.fill(edit loud)
  limiter.fill(edit after)
  limiter.fill(edit later)
  expect later == hum(0.9)
}
