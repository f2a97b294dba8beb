// Body fills in a pure tone at the key's own pitch, where the glass leaves that weak.
import ./spectrum { Harmonic, Percent }

// A silent lap has no harmonics, and stays silent.
pub fn with_body(bare: [Harmonic], body: Percent) -> List<Harmonic> {
  var all: List<Harmonic> = bare
  if not all.is_empty() { all[0] = filled(bare[0], body) }
  all
}

// A faint pitch's phase is mostly noise, which jumps about as the orbit breathes, so just making it
// louder would stutter. The more that's missing, the more it's turned toward a plain sine.
fn filled(bare: Harmonic, body: Percent) -> Harmonic {
  wanted = F64(body) / 100.0
  missing = wanted - bare.strength()
  if missing <= 0.0 { return bare }
  turned = Harmonic { ..bare, sine: bare.sine + missing }
  if turned.strength() < 1e-6 { return Harmonic { sine: wanted } }
  turned * (wanted / turned.strength())
}
