// Makes the sound, a sample at a time. This runs on the browser's audio thread.
import ./note { Note, pitch }
import ./tone { Tone, blend }

// A new tone fades in over this many seconds, which is too short to notice and too long to click.
const crossfade = 0.01

// A press and its release may arrive together, and still have to be heard.
const shortest_note = 0.06

// A note that has faded to this level is over.
const inaudible = 0.001

const note_volume = 0.2

// In samples a second. These are the limits of Web Audio.
pub type SampleRate = F64 where 3_000.0 <= it <= 768_000.0

// In seconds.
pub data Envelope { attack: F64 = 0.01, release: F64 = 0.3 }

pub type Command = press(Note) | release(Note) | tone(Tone) | envelope(Envelope)

// The phase is how far through a cycle it is.
type Voice { note: Note, is_held: Bool = true, phase: F64 = 0.0, level: F64 = 0.0, age: F64 = 0.0 }

pub type Synth {
  sample_rate: SampleRate,
  envelope: Envelope = Envelope {},
  voices: List<Voice> = [],
  fade: Fade = Fade {},
  next_tone: Tone? = none,  // It waits here for the fade that's under way.
}

type Fade { from: Tone = Tone.silence(), to: Tone = Tone.silence(), progress: F64 = 1.0 }

pub fn Synth.new(sample_rate: SampleRate) -> Synth { Synth { sample_rate } }

pub fn Synth.obey(edit self, take command: Command) {
  match take command {
    :press(note) => @press(note)
    :release(note) => for edit voice in @voices {
      if voice.note == note { voice.is_held = false }
    }
    :tone(tone) => @next_tone = tone
    :envelope(envelope) => @envelope = envelope
  }
}

// A note that's still fading swells again from where it is, since starting over would click.
fn Synth.press(edit self, note: Note) {
  at = @voices.find_where(voice => voice.note == note) else return @voices.push(Voice { note })
  @voices[at] = Voice { ..@voices[at], is_held: true, age: 0.0 }
}

// Where a point has got to in its cycle, if it makes `hertz` cycles in each `rate` samples.
spec fn phase_after(start: F64, samples: Size, hertz: F64, rate: F64) -> F64 {
  if samples == 0 { return start }
  moved = phase_after(start, samples - 1, hertz, rate) + hertz / rate
  moved - moved.floor()
}

pub fn Synth.fill(edit self, edit block: [F32]) {
  // Every key that's down plays cycles at its pitch, whatever the tone.
  claim every was in old @voices {
    if was.is_held {
      any now in @voices {
        now.note == was.note
          and identical(
            now.phase,
            phase_after(was.phase, block.size, pitch(was.note), @sample_rate),
          )
      }
    }
  }

  if @fade.progress >= 1.0 and @next_tone.take() is some(tone) {
    @fade.from = replace(edit @fade.to, tone)
    @fade.progress = 0.0
  }

  block.fill(0.0)
  for edit voice in @voices { voice.add_to(edit block, @fade, @envelope, @sample_rate) }

  for edit sample in block { sample = limited(sample) }
  @fade.progress += F64(block.size) / @sample_rate / crossfade
  @voices.retain(voice => voice.is_rising() or voice.level > inaudible)
}

fn Voice.is_rising(self) -> Bool { @is_held or @age < shortest_note }

fn Voice.add_to(edit self, edit block: [F32], fade: Fade, envelope: Envelope, rate: SampleRate) {
  claim @note == old @note and @is_held == old @is_held
  claim identical(@phase, phase_after(old @phase, block.size, pitch(@note), rate))

  tick = 1.0 / rate  // The time from one sample to the next.
  step = pitch(@note) / rate
  octaves = (0.5 / step).log2().floor().to_int_clamped()  // Up to half the sample rate.
  rise = tick / envelope.attack
  fall = inaudible.pow(tick / envelope.release)
  for i in 0..block.size {
    @level = if @is_rising() { min(@level + rise, 1.0) } else { @level * fall }
    height = fade.height_at(@phase, octaves, F64(i) * tick)
    block[i] += F32(height * @level * note_volume)
    @phase += step
    @phase -= @phase.floor()
    @age += tick
  }
}

fn Fade.height_at(self, phase: F64, octaves: Int, seconds_on: F64) -> F64 {
  height = @to.height_at(phase, octaves)
  progress = @progress + seconds_on / crossfade
  if progress >= 1.0 { return height }
  blend(@from.height_at(phase, octaves), height, progress)
}

// Leaves ordinary playing alone, and bends the peaks of a large chord so that they don't clip.
fn limited(sample: F32) -> F32 {
  knee: F32 = 0.6
  over = sample.abs() - knee
  if over <= 0.0 { return sample }
  (knee + (1.0 - knee) * over / (over + 1.0 - knee)).copysign(sample)
}
