// Body fills in a pure tone at the key's own pitch, where the glass leaves that weak.
import ./spectrum { Harmonic, Percent }

// A silent lap has no harmonics, and stays silent.
pub fn with_body(bare: [Harmonic], body: Percent) -> List<Harmonic> {
  var all: List<Harmonic> = bare
  if not all.is_empty() { all[0] = filled(bare[0], body) }
  all
}

// A faint pitch's phase is mostly noise, which jumps about as the orbit breathes, so just making it
// louder would stutter. It's turned toward a plain sine instead.
fn filled(bare: Harmonic, body: Percent) -> Harmonic {
  raised(bare, F64(body) / 100.0, Harmonic { sine: 1.0 })
}

// Brings a harmonic up to the wanted strength. The more that's missing, the nearer its phase comes
// to that of `toward`, whose strength is 1.
fn raised(weak: Harmonic, wanted: F64, toward: Harmonic) -> Harmonic {
  missing = wanted - weak.strength()
  if missing <= 0.0 { return weak }
  turned = weak + toward * missing
  if turned.strength() < 1e-6 { return toward * wanted }
  turned * (wanted / turned.strength())
}

// The key's own pitch at a stop: without Body, with it, and the strength that Body asks for there.
// At a silent stop they're all zero.
pub data Pitch { bare: Harmonic = Harmonic {}, full: Harmonic = Harmonic {}, wanted: F64 = 0.0 }

pub fn Pitch.of(harmonics: [Harmonic], body: Percent) -> Pitch {
  bare = harmonics.first() else return Pitch {}
  Pitch { bare, full: filled(bare, body), wanted: F64(body) / 100.0 }
}

// Two pitches that are out of phase cancel as one fades into the other, and Body could make that
// worse. This is what to add, a share of the way along, to keep the pitch up to Body and to the
// strength that it has without Body.
pub fn top_up(from: Pitch, to: Pitch, share: F64) -> Harmonic {
  way = to.full - from.full
  faded = from.full + way * share
  bare = from.bare + (to.bare - from.bare) * share
  wanted = max(bare.strength(), from.wanted + (to.wanted - from.wanted) * share)
  if faded.strength() >= wanted or way.strength() < 1e-9 { return Harmonic {} }

  // It's steered round zero, on the side that the fade passes, since a jump across would click.
  across = Harmonic { cosine: -way.sine, sine: way.cosine } / way.strength()
  is_outward = across.cosine * from.full.cosine + across.sine * from.full.sine >= 0.0
  raised(faded, wanted, if is_outward { across } else { across * -1.0 }) - faded
}
