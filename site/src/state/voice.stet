// The sound that follows from the patch. The charts and the speaker both go by these.
import ../rules/spectrum
import ../rules/tone { Tone }
import ../rules/wave { Wave }
import ./motion
import ./studio

pub live orbit = studio.orbit.shrunk(motion.exhaled * F64(studio.shaping.breath) / 100.0)
pub live wave = Wave.traced(studio.flower, @orbit)
pub live harmonics = spectrum.harmonics(@wave, studio.shaping.melt)
pub live tone = Tone.of(@harmonics)
