// Makes the sound, a sample at a time. This runs on the browser's audio thread.
import ./bend { bent }
import ./body { with_body }
import ./command { Command, Envelope, is_left_on }
import ./geometry { nearest }
import ./note { Note, pitch }
import ./route { Route }
import ./sampling { SampleRate, octaves_above }
import ./spectrum { Percent, harmonics }
import ./tone { Tone, blend }
import ./travel { Stop }
import ./trip { Pace, Place, Trip }
import ./wave { Wave, repeats_after }

part proofs/synth

// A new tone fades in over this many seconds, which is too short to notice and too long to click.
const crossfade = 0.01

// A press and its release may arrive together, and still have to be heard.
const shortest_note = 0.06

// A note that has faded to this level is over.
const inaudible = 0.001

const note_volume = 0.2

type Share = F64 where 0.0 <= it <= 1.0

// The phase is how far through a cycle it is.
type Voice {
  note: Note,
  is_held: Bool = true,
  phase: F64 = 0.0,
  level: Share = 0.0,
  age: F64 = 0.0,
  trip: Trip = Trip(),
  wake: Wake = Wake {},
}

// A note that jumps along its route fades from where it was, over `left` more samples. It can jump
// again meanwhile, so there may be several traces, whose shares add up to 1.
type Wake { traces: List<Trace> = [], left: Size = 0 }
data Trace { place: Place, share: Share }

pub type Synth {
  sample_rate: SampleRate,
  envelope: Envelope = Envelope {},
  pace: Pace = Pace {},
  voices: List<Voice> = [],
  fade: Fade,
  next_route: Route? = none,  // It waits here for the fade that's under way.
}
  // A fade is over in a hundredth of a second.
  claim F64(@fade.length) <= @sample_rate / 100.0 + 1.0

// Its length, and what's left of that, are in samples.
type Fade { from: Route = Route {}, to: Route = Route {}, length: Size, left: Size = 0 }
  claim @left <= @length and @length >= 1

pub fn Synth.new(sample_rate: SampleRate) -> Synth {
  Synth { sample_rate, fade: Fade { length: nearest(sample_rate * crossfade) } }
}

spec fn Synth.holds(self, note: Note) -> Bool {
  any voice in @voices { voice.note == note and voice.is_held }
}

pub fn Synth.obey_all(edit self, commands: [Command]) {
  claim every note: Note {
    @holds(note) == is_left_on(note, (old self).holds(note), commands)
  }

  for done, command in commands {
    invariant every note: Note {
      @holds(note) == is_left_on(note, (old self).holds(note), commands[..done])
    }

    @obey(command)
  }
}

// Whether a command is about another note than this one.
spec fn is_for_another(command: Command, note: Note) -> Bool {
  match command {
    :press(named) | :release(named) | :set_off(named) | :park(named, _) => named != note
    else => false
  }
}

fn Synth.obey(edit self, take command: Command) {
  claim every i, was in old @voices {
    if is_for_another(old command, was.note) { identical(@voices[i], was) and @pace == old @pace }
  }

  // Nor does a note move when its tone, its Time or its Return changes, or when it's let go.
  spec keeps_place = match old command {
    :press(_) | :set_off(_) | :park(_, _) => false
    :travel(settings) => settings.is_on
    else => true
  }

  claim every i, was in old @voices { not keeps_place or @voices[i].trip == was.trip }

  // A note that's struck is at Start.
  claim if old command is :press(note) {
    any voice in @voices { voice.note == note and voice.trip == Trip() }
  }

  match take command {
    :press(note) => @press(note)
    :release(note) => for edit voice in @voices {
      if voice.note == note { voice.is_held = false }
    }
    :set_off(note) => @send_on(note, Trip())
    :park(note, stop) => @send_on(note, Trip.parked_at(stop))
    :route(route) => @next_route = route
    :envelope(envelope) => @envelope = envelope
    :travel(settings) if settings.is_on =>
      @pace = Pace.of(settings.time, settings.returns, nearest(@sample_rate))
    :travel(_) => {
      @pace = Pace {}
      for edit voice in @voices { voice.jump(Trip(), @fade.length) }
    }
  }
}

fn Synth.send_on(edit self, note: Note, trip: Trip) {
  for edit voice in @voices {
    if voice.note == note { voice.jump(trip, @fade.length) }
  }
}

fn Voice.jump(edit self, trip: Trip, fade_length: Size) {
  if trip.place() != @trip.place() and @level > 0.0 { @wake.add(@trip.place(), fade_length) }
  @trip = trip
}

// The fade begins again from just the mixture that's sounding now.
fn Wake.add(edit self, place: Place, fade_length: Size) {
  older: Share = F64(@left) / F64(fade_length)
  for edit trace in @traces { trace.share *= older }
  @traces.push(Trace { place, share: 1.0 - older })
  @traces.retain(trace => trace.share > 0.0)
  @left = fade_length
}

// The stop that each held note is nearest to.
pub fn Synth.stops(self) -> Map<Note, Stop> {
  Map.of(@voices.filter(voice => voice.is_held), voice => (voice.note, voice.trip.nearest_stop()))
}

// A note that's still fading swells again from where it is, since starting from silence would
// click. Its trip starts over.
fn Synth.press(edit self, note: Note) {
  at = @voices.find_where(voice => voice.note == note) else return @voices.push(Voice { note })
  edit fading = @voices[at]
  fading.is_held = true
  fading.age = 0.0
  fading.jump(Trip(), @fade.length)
}

// Whether the newest route that it's been given is silent all the way.
spec fn Synth.is_hushed(self) -> Bool { (@next_route else @fade.to).is_silent() }

// At most how many samples may still have some of an older tone. A fade begins only with a block.
spec fn Synth.lag(self, block_size: Size) -> Int {
  if @next_route is none { return @fade.left }
  if @fade.left == 0 { @fade.length } else { @fade.left + block_size + @fade.length }
}

// Where a point has got to in its cycle, if it makes `hertz` cycles in each `rate` samples.
spec fn phase_after(start: F64, samples: Size, hertz: F64, rate: F64) -> F64 {
  if samples == 0 { return start }
  moved = phase_after(start, samples - 1, hertz, rate) + hertz / rate
  moved - moved.floor()
}

pub fn Synth.fill(edit self, edit block: [F32]) {
  claim every note: Note { @holds(note) == (old self).holds(note) }

  // Every key that's down plays cycles at its pitch, whatever the tone.
  claim every was in old @voices {
    if was.is_held {
      any now in @voices {
        now.note == was.note
          and identical(
            now.phase,
            phase_after(was.phase, block.size, pitch(was.note), @sample_rate),
          )
      }
    }
  }

  // Where a note gets to depends only on where it was, the pace and the samples that have gone by.
  claim @pace == old @pace
  claim every now in @voices {
    any was in old @voices {
      was.note == now.note and now.trip == was.trip.after(block.size, @pace)
    }
  }

  // Each block brings the newest tone nearer, and once a silent one has arrived there's no sound.
  claim @is_hushed() == old @is_hushed()
  claim @lag(block.size) <= max(old @lag(block.size) - block.size, 0)
  claim if old @is_hushed() and old @lag(block.size) == 0 {
    every sample in block { sample == 0.0 }
  }

  if @fade.left == 0 and @next_route.take() is some(route) {
    @fade.from = replace(edit @fade.to, route)
    @fade.left = @fade.length
  }

  for voice in @voices {
    voice.prepare(edit @fade, block.size * @pace.stride, @sample_rate)
  }

  block.fill(0.0)
  for edit voice in @voices {
    voice.add_to(edit block, @fade, @envelope, @pace, @sample_rate)
  }

  for edit sample in block { sample = bent(sample) }
  @fade.left = max(@fade.left - block.size, 0)
  @voices.retain(voice => voice.is_rising() or voice.level > inaudible)
}

fn Voice.is_rising(self) -> Bool { @is_held or @age < shortest_note }

// Makes the tables that it will read in the next block, in which it goes no farther than `reach`.
fn Voice.prepare(self, edit fade: Fade, reach: Int, rate: SampleRate) {
  octaves = octaves_above(@note, rate)
  fade.prepare(@trip.place(), reach, octaves)
  if @wake.left == 0 { return }
  for trace in @wake.traces { fade.prepare(trace.place, 0, octaves) }
}

fn Fade.prepare(edit self, place: Place, reach: Int, octaves: Int) {
  @to.prepare(place, reach, octaves)
  if @left > 0 { @from.prepare(place, reach, octaves) }
}

fn Voice.add_to(
  edit self,
  edit block: [F32],
  fade: Fade,
  envelope: Envelope,
  pace: Pace,
  rate: SampleRate,
) {
  claim @note == old @note and @is_held == old @is_held
  claim @trip == (old @trip).after(block.size, pace)
  claim identical(@phase, phase_after(old @phase, block.size, pitch(@note), rate))
  claim if fade.left == 0 and fade.to.is_silent() {
    every i in 0..block.size { (old block)[i] != 0.0 or block[i] == 0.0 }
  }

  tick = 1.0 / rate  // The time from one sample to the next.
  step = pitch(@note) / rate
  octaves = octaves_above(@note, rate)
  rise: Share = min(tick / envelope.attack, 1.0)
  fall: Share = inaudible.pow(tick / envelope.release)

  // A still orbit sounds the same at every place, and reading it directly takes half the time.
  is_steady = fade.left == 0 and fade.to.is_still()
  for i in 0..block.size {
    invariant if fade.left == 0 and fade.to.is_silent() {
      every j in 0..block.size { (old block)[j] != 0.0 or block[j] == 0.0 }
    }

    @level = if @is_rising() { min(@level + rise, 1.0) } else { @level * fall }
    height = if is_steady {
      fade.to.tones[0].height_at(@phase, octaves)
    } else {
      @height(fade, octaves, i)
    }

    prove if fade.left == 0 and fade.to.is_silent() { height == 0.0 }
    block[i] += F32(height * @level * note_volume)
    @phase += step
    @phase -= @phase.floor()
    @age += tick
    @trip.advance(pace)
    if @wake.left > 0 { @wake.left -= 1 }
  }
}

fn Voice.height(self, fade: Fade, octaves: Int, samples_on: Size) -> F64 {
  claim if fade.left == 0 and fade.to.is_silent() { result == 0.0 }

  height = fade.height_at(@trip.place(), @phase, octaves, samples_on)
  if @wake.left == 0 { return height }
  var behind = 0.0
  for trace in @wake.traces {
    behind += trace.share * fade.height_at(trace.place, @phase, octaves, samples_on)
  }

  blend(height, behind, F64(@wake.left) / F64(fade.length))
}

fn Fade.height_at(self, place: Place, phase: F64, octaves: Int, samples_on: Size) -> F64 {
  height = @to.height_at(place, phase, octaves)
  if samples_on >= @left { return height }
  blend(height, @from.height_at(place, phase, octaves), F64(@left - samples_on) / F64(@length))
}
