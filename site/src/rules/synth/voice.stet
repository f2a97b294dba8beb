// One note as it sounds, a sample at a time.
part of synth

// A press and its release may arrive together, and still have to be heard.
const shortest_note = 0.06

// A note that has faded to this level is over.
const inaudible = 0.001

const note_volume = 0.2

type Share = F64 where 0.0 <= it <= 1.0

// The phase is how far through a cycle it is.
type Voice {
  note: Note,
  is_held: Bool = true,
  phase: F64 = 0.0,
  level: Share = 0.0,
  age: F64 = 0.0,
  trip: Trip = Trip(),
  wake: Wake = Wake {},
}

fn Voice.is_rising(self) -> Bool { @is_held or @age < shortest_note }

fn Voice.jump(edit self, trip: Trip, fade_length: Size) {
  if trip.place() != @trip.place() and @level > 0.0 { @wake.add(@trip.place(), fade_length) }
  @trip = trip
}

// Makes the tables that it will read in the next block, in which it goes no farther than `reach`.
fn Voice.prepare(self, edit fade: Fade, reach: Int, rate: SampleRate) {
  octaves = octaves_above(@note, rate)
  fade.prepare(@trip.place(), reach, octaves)
  if @wake.left == 0 { return }
  for trace in @wake.traces { fade.prepare(trace.place, 0, octaves) }
}

// Where a point has got to in its cycle, if it makes `hertz` cycles in each `rate` samples.
spec fn phase_after(start: F64, samples: Size, hertz: F64, rate: F64) -> F64 {
  if samples == 0 { return start }
  moved = phase_after(start, samples - 1, hertz, rate) + hertz / rate
  moved - moved.floor()
}

fn Voice.add_to(
  edit self,
  edit block: [F32],
  fade: Fade,
  envelope: Envelope,
  pace: Pace,
  rate: SampleRate,
) {
  claim @note == old @note and @is_held == old @is_held
  claim @trip == (old @trip).after(block.size, pace)
  claim identical(@phase, phase_after(old @phase, block.size, pitch(@note), rate))
  claim if fade.left == 0 and fade.to.is_silent() {
    every i in 0..block.size { (old block)[i] != 0.0 or block[i] == 0.0 }
  }

  tick = 1.0 / rate  // The time from one sample to the next.
  step = pitch(@note) / rate
  octaves = octaves_above(@note, rate)
  rise: Share = min(tick / envelope.attack, 1.0)
  fall: Share = inaudible.pow(tick / envelope.release)

  // A still orbit sounds the same at every place, and reading it directly takes half the time.
  is_steady = fade.left == 0 and fade.to.is_still()
  for i in 0..block.size {
    invariant if fade.left == 0 and fade.to.is_silent() {
      every j in 0..block.size { (old block)[j] != 0.0 or block[j] == 0.0 }
    }

    @level = if @is_rising() { min(@level + rise, 1.0) } else { @level * fall }
    height = if is_steady {
      fade.to.tones[0].height_at(@phase, octaves)
    } else {
      @height(fade, octaves, i)
    }

    prove if fade.left == 0 and fade.to.is_silent() { height == 0.0 }
    block[i] += F32(height * @level * note_volume)
    @phase += step
    @phase -= @phase.floor()
    @age += tick
    @trip.advance(pace)
    if @wake.left > 0 { @wake.left -= 1 }
  }
}

fn Voice.height(self, fade: Fade, octaves: Int, samples_on: Size) -> F64 {
  claim if fade.left == 0 and fade.to.is_silent() { result == 0.0 }

  height = fade.height_at(@trip.place(), @phase, octaves, samples_on)
  if @wake.left == 0 { return height }
  var behind = 0.0
  for trace in @wake.traces {
    behind += trace.share * fade.height_at(trace.place, @phase, octaves, samples_on)
  }

  blend(height, behind, F64(@wake.left) / F64(fade.length))
}
