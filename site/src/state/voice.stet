// The sound that follows from the patch. The charts and the speaker both go by these.
import ../rules/spectrum
import ../rules/tone { Tone }
import ../rules/wave { Wave }
import ./studio

pub live wave = Wave.traced(studio.flower, studio.orbit)
pub live harmonics = spectrum.harmonics(@wave, studio.shaping.melt)
pub live tone = Tone.of(@harmonics)
