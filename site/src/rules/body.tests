import math { tau }
import ./color { Color }
import ./gallery
import ./orbit { Orbit }
import ./spectrum { harmonics }
import ./wave { Wave }

test "any lap's pitch is the stronger of its own and Body, and its overtones stay" (
  colors: [Color; 12],
  melt: Percent,
  body: Percent,
) {
  bare = harmonics(Wave.of(colors), melt)
  full = with_body(bare, body)
  expect with_body(bare, 0) == bare and full.size == bare.size
  if bare.is_empty() { return }
  expect full[0].strength().is_near(max(bare[0].strength(), F64(body) / 100.0), 1e-12)
  expect full[1..] == bare[1..]
}

test "a pitch that isn't there, or that a plain sine would cancel, is brought up too" {
  bare = Harmonic { sine: each(0.0, 1e-300, -1e-17, -0.25, -0.250_000_1, -0.499_999) }
  expect filled(bare, 50).strength().is_near(0.5, 1e-12)
}

test "an orbit within one color stays silent" {
  expect with_body(harmonics(Wave.of([:ruby]), 25), 100).is_empty()
}

test "a pitch that's only just too weak is hardly changed, whatever its phase" {
  angle = tau * F64(each(0..12)) / 12.0
  bare = Harmonic { cosine: angle.cos(), sine: angle.sin() } * 0.499
  expect (filled(bare, 50) - bare).strength() < 0.002
}

// Zinnia's own pitch is then under 0.01, and changes its sign at every few sizes.
test "the tone stays steady as a thin orbit shrinks" {
  flower = gallery.exhibits[5].patch.flower
  pitches = List.filled_by(20, i => {
    harmonics(Wave.traced(flower, Orbit { radius: 760 + 2 * i, squeeze: 2 }), 25)[0]
  })

  expect pitches.any(it => it.cosine < 0.0) and pitches.any(it => it.cosine > 0.0)
  for bare in pitches {
    expect (filled(bare, 50) - filled(pitches[0], 50)).strength() < 0.02
  }
}

fn pitch_of(parts: [i8; 2], body: Percent) -> Pitch {
  Pitch.of([Harmonic { cosine: F64(parts[0]) / 128.0, sine: F64(parts[1]) / 128.0 }], body)
}

// Follows the pitch from one stop to the next, in a thousand steps.
fn is_kept_up(from: Pitch, to: Pitch, body: Percent) {
  var last = from.full
  for step in 0..=1000 {
    share = F64(step) / 1000.0
    bare = from.bare * (1.0 - share) + to.bare * share
    faded = from.full * (1.0 - share) + to.full * share
    heard = faded + top_up(from, to, share)
    strongest = max(faded.strength(), max(bare.strength(), F64(body) / 100.0))
    expect heard.strength().is_near(strongest, 1e-9) and (heard - last).strength() < 0.01
    last = heard
  }

  expect (last - to.full).strength() < 1e-9
}

test "between two stops the pitch is never weaker than Body or than without it, and never jumps" (
  from: [i8; 2],
  to: [i8; 2],
  body: Percent,
) {
  is_kept_up(pitch_of(from, body), pitch_of(to, body), body)
}

test "that's so even if the two are the same, or exactly opposite" {
  from: [i8; 2] = each([0, 0], [0, -32], [0, -110], [110, 0])
  to: [i8; 2] = each([0, 0], [0, 110], [-110, 0])
  body = each(1, 50, 100)
  is_kept_up(pitch_of(from, body), pitch_of(to, body), body)
}
