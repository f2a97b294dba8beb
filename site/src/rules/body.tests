import math { tau }
import ./color { Color }
import ./gallery
import ./orbit { Orbit }
import ./spectrum { harmonics }
import ./wave { Wave }

test "any lap's pitch is the stronger of its own and Body, and its overtones stay" (
  colors: [Color; 12],
  melt: Percent,
  body: Percent,
) {
  bare = harmonics(Wave.of(colors), melt)
  full = with_body(bare, body)
  expect with_body(bare, 0) == bare and full.size == bare.size
  if bare.is_empty() { return }
  expect full[0].strength().is_near(max(bare[0].strength(), F64(body) / 100.0), 1e-12)
  expect full[1..] == bare[1..]
}

test "a pitch that isn't there, or that a plain sine would cancel, is brought up too" {
  bare = Harmonic { sine: each(0.0, 1e-300, -1e-17, -0.25, -0.250_000_1, -0.499_999) }
  expect filled(bare, 50).strength().is_near(0.5, 1e-12)
}

test "an orbit within one color stays silent" {
  expect with_body(harmonics(Wave.of([:ruby]), 25), 100).is_empty()
}

test "a pitch that's only just too weak is hardly changed, whatever its phase" {
  angle = tau * F64(each(0..12)) / 12.0
  bare = Harmonic { cosine: angle.cos(), sine: angle.sin() } * 0.499
  expect (filled(bare, 50) - bare).strength() < 0.002
}

// Zinnia's own pitch is then under 0.01, and changes its sign at every few sizes.
test "the tone stays steady as a thin orbit shrinks" {
  flower = gallery.exhibits[5].patch.flower
  pitches = List.filled_by(20, i => {
    harmonics(Wave.traced(flower, Orbit { radius: 760 + 2 * i, squeeze: 2 }), 25)[0]
  })

  expect pitches.any(it => it.cosine < 0.0) and pitches.any(it => it.cosine > 0.0)
  for bare in pitches {
    expect (filled(bare, 50) - filled(pitches[0], 50)).strength() < 0.02
  }
}
