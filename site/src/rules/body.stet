// Body fills in a pure tone at the key's own pitch, where the glass leaves that weak.
import ./spectrum { Harmonic, Percent }

// A silent lap has no harmonics, and stays silent.
pub fn with_body(bare: [Harmonic], body: Percent) -> List<Harmonic> {
  claim result.size == bare.size
  claim every i in 1..bare.size { identical(result[i], bare[i]) }
  claim if body == 0 { identical(result, bare) }
  claim if bare.first() is some(own) and own.strength() >= F64(body) / 100.0 {
    identical(result, bare)
  }

  claim if bare.first() is some(own) and own.strength() < F64(body) / 100.0 {
    (result[0].strength() - F64(body) / 100.0).abs() <= 1e-9
  }

  // Beyond rounding, the key's own pitch is never weakened.
  claim if bare.first() is some(own) { not (result[0].strength() < own.strength() - 1e-9) }

  var all: List<Harmonic> = bare
  if not all.is_empty() { all[0] = filled(bare[0], body) }
  all
}

// A faint pitch's phase is mostly noise, which jumps about as the orbit breathes, so just making it
// louder would stutter. It's turned toward a plain sine instead.
fn filled(bare: Harmonic, body: Percent) -> Harmonic {
  raised(bare, F64(body) / 100.0, Harmonic { sine: 1.0 })
}

// Brings a harmonic up to the wanted strength. The more that's missing, the nearer its phase comes
// to that of `toward`, whose strength is 1.
fn raised(weak: Harmonic, wanted: F64, toward: Harmonic) -> Harmonic {
  claim if weak.strength() < wanted <= 10.0 and (toward.strength() - 1.0).abs() <= 1e-12 {
    (result.strength() - wanted).abs() <= 1e-10
  }

  missing = wanted - weak.strength()
  if not (missing > 0.0) { return weak }
  turned = weak + toward * missing
  if turned.strength() < 1e-6 { return toward * wanted }
  turned * (wanted / turned.strength())
}

// The key's own pitch at a stop: without Body, with it, and the strength that Body asks for there.
// At a silent stop they're all zero.
pub data Pitch { bare: Harmonic = Harmonic {}, full: Harmonic = Harmonic {}, wanted: F64 = 0.0 }

pub fn Pitch.of(harmonics: [Harmonic], body: Percent) -> Pitch {
  bare = harmonics.first() else return Pitch {}
  Pitch { bare, full: filled(bare, body), wanted: F64(body) / 100.0 }
}

// No glass makes a harmonic that's stronger than 1.28.
spec fn Pitch.is_in_range(self) -> Bool {
  @bare.strength() <= 2.0 and @full.strength() <= 2.0 and 0.0 <= @wanted <= 1.0
}

fn faded(from: Harmonic, to: Harmonic, share: F64) -> Harmonic { from + (to - from) * share }

// What to add to an even fade, a share of the way from one stop to the next.
pub fn top_up(from: Pitch, to: Pitch, share: F64) -> Harmonic {
  kept_up(from, to, share) - faded(from.full, to.full, share)
}

// Two pitches that are out of phase cancel as one fades into the other, and Body could make that
// worse. So the pitch is kept up to Body, and to the strength that it has without Body.
fn kept_up(from: Pitch, to: Pitch, share: F64) -> Harmonic {
  claim if 0.0 <= share <= 1.0 and from.is_in_range() and to.is_in_range() {
    result.strength() >= faded(from.bare, to.bare, share).strength() - 1e-9
      and result.strength() >= min(from.wanted, to.wanted) - 1e-9
  }

  even = faded(from.full, to.full, share)
  wanted = max(faded(from.bare, to.bare, share).strength(), min(from.wanted, to.wanted))
  if even.strength() >= wanted { return even }
  raised(even, wanted, outward(from.full, to.full))
}

// At right angles to a fade, and away from zero. That steers the pitch round zero, where a jump
// across would click.
fn outward(from: Harmonic, to: Harmonic) -> Harmonic {
  claim if from.strength() <= 2.0 and to.strength() <= 2.0 {
    (result.strength() - 1.0).abs() <= 1e-12
  }

  way = to - from
  if way.strength() < 1e-9 { return Harmonic { sine: 1.0 } }
  across = Harmonic { cosine: -way.sine, sine: way.cosine } / way.strength()
  if across.cosine * from.cosine + across.sine * from.sine >= 0.0 { across } else { across * -1.0 }
}
