// The overtones in a wave. The bars show these, and the synthesizer plays them.
import math { pi, tau }
import ./color { Color, tallest }
import ./flower { Flower }
import ./orbit { Orbit }
import ./wave { Wave }

// Enough to reach the top of hearing from the keyboard's low notes.
pub const harmonic_count = 256
const usual_bar_count = 48

pub type Percent = Int where 0 <= it <= 100

// A sine wave, in units where the tallest color's height is 1.
pub data Harmonic { cosine: F64 = 0.0, sine: F64 = 0.0 }
pub Harmonic is vector

pub fn Harmonic.strength(self) -> F64 { (@cosine * @cosine + @sine * @sine).sqrt() }

// The harmonics of one cycle, starting with the key's own pitch. The wave's average height is left
// out, since it can't be heard and would thump as a note began.
pub fn harmonics(wave: Wave, melt: Percent) -> List<Harmonic> {
  claim result.is_empty() == wave.is_silent()

  if wave.is_silent() { return [] }
  edges = edges_of(wave.cycle())
  List.filled_by(harmonic_count, i => harmonic(edges, i + 1) * share_left(i + 1, melt))
}

// A place where the color changes, as a share of the cycle, and how far the wave rises there.
data Edge { at: F64, rise: F64 }

fn edges_of(cycle: [Color]) -> List<Edge> {
  var edges = List<Edge>()
  for i, color in cycle {
    rise = color.height - cycle[(i - 1).floor_mod(cycle.size)].height
    if rise != 0 {
      edges.push(Edge { at: F64(i) / F64(cycle.size), rise: F64(rise) / F64(tallest) })
    }
  }

  edges
}

// The wave is flat between its edges, so its Fourier series is a sum over the edges alone.
fn harmonic(edges: [Edge], number: Int) -> Harmonic {
  var sum = Harmonic {}
  for edge in edges {
    angle = tau * F64(number) * edge.at
    sum += Harmonic { cosine: -angle.sin(), sine: angle.cos() } * edge.rise
  }

  sum / (pi * F64(number))
}

// Melting rounds the wave's corners. It fades the high harmonics, and leaves the first alone.
fn share_left(number: Int, melt: Percent) -> F64 {
  heat = (F64(melt) / 100.0).powi(2)
  1.0 / (1.0 + (F64(number - 1) * heat).powi(2))
}

// In billionths, so that rounding neither breaks a tie nor makes an overtone out of nothing.
fn Harmonic.level(self) -> Int {
  (@strength() * 1e9).round().to_int_clamped(0, 1_000_000_000_000)
}

// The number of the strongest harmonic, if it's over ten times as strong as the first, which is the
// key's own pitch. The lower wins a tie.
pub fn drowning_overtone(played: [Harmonic]) -> Int? {
  claim (result is none) == every other in played { other.level() <= 10 * played[0].level() }
  claim if result is some(number) {
    2 <= number <= played.size
      and (every other in played { other.level() <= played[number - 1].level() })
      and every lower in 0..number - 1 { played[lower].level() < played[number - 1].level() }
  }

  if played.is_empty() { return none }
  var strongest = 0
  for i in 1..played.size {
    if played[i].level() > played[strongest].level() { strongest = i }
  }

  if played[strongest].level() > 10 * played[0].level() { strongest + 1 } else { none }
}

// An overtone that ripples `number` times in a lap. The symmetry allows it only if it fits a whole
// number of times into each cycle. A flat lap is the same however it's turned, so it allows none.
pub data Bar { key number: Int, is_allowed: Bool, strength: F64 }

// There are always enough bars to reach the key's own pitch.
pub fn bars(wave: Wave, harmonics: [Harmonic]) -> List<Bar> {
  spec cycles_per_lap = wave.cycles_per_lap()
  claim result.size >= cycles_per_lap
  claim every i in 0..result.size {
    result[i].number == i + 1
      and result[i].is_allowed == (not wave.is_silent() and (i + 1) % cycles_per_lap == 0)
  }

  claim every bar in result { bar.is_allowed or bar.strength == 0.0 }

  // The allowed bars are the harmonics that are played, in order.
  claim every i in 0..harmonics.size {
    every bar in result {
      if bar.is_allowed and bar.number == (i + 1) * cycles_per_lap {
        identical(bar.strength, harmonics[i].strength())
      }
    }
  }

  List.filled_by(max(usual_bar_count, wave.cycles_per_lap()), i => bar_at(i + 1, wave, harmonics))
}

fn bar_at(number: Int, wave: Wave, harmonics: [Harmonic]) -> Bar {
  cycles_per_lap = wave.cycles_per_lap()
  if wave.is_silent() or number % cycles_per_lap != 0 {
    return Bar { number, is_allowed: false, strength: 0.0 }
  }

  Bar { number, is_allowed: true, strength: harmonics[number / cycles_per_lap - 1].strength() }
}

// The chart never allows an overtone that the flower's symmetry cancels, even while it's silent.
pub proof fn canceled_is_never_allowed(flower: Flower, orbit: Orbit, harmonics: [Harmonic]) {
  require orbit.x == 0, orbit.y == 0
  claim if Wave.traced(flower, orbit) returns wave and bars(wave, harmonics) returns shown {
    every bar in shown {
      if bar.is_allowed {
        (orbit.squeeze != 0 or bar.number % flower.repeats == 0)
          and (flower.repeats % 2 != 0 or bar.number % 2 == 0)
      }
    }
  }
}
