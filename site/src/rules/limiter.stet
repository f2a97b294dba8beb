// The last thing before the loudspeaker. It turns the sound down for as long as it would go beyond
// full scale, and otherwise leaves it exactly as it is. This runs on the browser's audio thread.
import ./sampling { SampleRate }

// Both ears are turned down together, and their samples take turns in a block.
pub const ears = 2

// It takes this many seconds to come back from half the level. Any quicker would roughen low notes.
const recovery = 0.5

// Each sample is divided by `excess`, which is multiplied by `fall` on its way back to 1.
pub type Limiter { fall: F64, excess: F64 = 1.0 }

pub fn Limiter.new(sample_rate: SampleRate) -> Limiter {
  Limiter { fall: (-1.0 / (recovery * sample_rate * F64(ears))).exp2() }
}

pub fn Limiter.fill(edit self, edit block: [F32]) {
  claim every sample in block { not (sample.abs() > 1.0) }

  // Sound that fits isn't touched, unless it's just after some that didn't.
  claim if old @excess == 1.0 and every sample in old block { sample.abs() <= 1.0 } {
    @excess == 1.0 and every i in 0..block.size { block[i] == (old block)[i] }
  }

  for edit sample in block { sample = @limited(sample) }
}

fn Limiter.limited(edit self, sample: F32) -> F32 {
  if @excess > 1.0 { @excess *= @fall }
  if @excess < 1.0 { @excess = 1.0 }
  if F64(sample).abs() > @excess { @excess = F64(sample).abs() }
  if @excess == 1.0 { sample } else { F32(F64(sample) / @excess) }
}
