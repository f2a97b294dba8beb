// The synthesizer's own guard against clipping. The limiter comes later, after the room's echo.

// Leaves ordinary playing alone, and bends the peaks of a large chord so that they don't clip.
pub fn bent(sample: F32) -> F32 {
  knee: F32 = 0.6
  over = sample.abs() - knee
  if over <= 0.0 { return sample }
  (knee + (1.0 - knee) * over / (over + 1.0 - knee)).copysign(sample)
}
