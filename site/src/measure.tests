// Measures a wave by the plain sum, for the tests of the rules and of the page.
import math { tau }
import ./rules/spectrum { Harmonic }

// The sine wave that makes `ripples` ripples over the course of `count` heights.
pub fn harmonic_in(count: Size, ripples: F64, height_at: fn(Size) -> F64) -> Harmonic {
  var cosine = 0.0, sine = 0.0
  for i in 0..count {
    (height, angle) = (height_at(i), tau * ripples * F64(i) / F64(count))
    cosine += height * angle.cos()
    sine += height * angle.sin()
  }

  Harmonic { cosine: 2.0 * cosine / F64(count), sine: 2.0 * sine / F64(count) }
}

// It doesn't call `Harmonic.strength`, since the tests check the bars that come from that.
pub fn strength_in(count: Size, ripples: F64, height_at: fn(Size) -> F64) -> F64 {
  found = harmonic_in(count, ripples, height_at)
  found.cosine.hypot(found.sine)
}
