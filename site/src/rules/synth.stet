// Obeys the page's commands, and mixes its voices into blocks of samples. This runs on the
// browser's audio thread.
import ./bend { bent }
import ./body { with_body }
import ./command { Command, Envelope, is_left_on }
import ./geometry { nearest }
import ./note { Note, pitch }
import ./route { Route }
import ./sampling { SampleRate, octaves_above }
import ./spectrum { Percent, harmonics }
import ./tone { Tone, blend }
import ./travel { Stop }
import ./trip { Pace, Place, Trip }
import ./wave { Wave, repeats_after }

part synth/voice
part synth/fade
part synth/wake
part proofs/synth

pub type Synth {
  sample_rate: SampleRate,
  envelope: Envelope = Envelope {},
  pace: Pace = Pace {},
  voices: List<Voice> = [],
  fade: Fade,
  next_route: Route? = none,  // It waits here for the fade that's under way.
}
  // A fade is over in a hundredth of a second.
  claim F64(@fade.length) <= @sample_rate / 100.0 + 1.0

pub fn Synth.new(sample_rate: SampleRate) -> Synth {
  Synth { sample_rate, fade: Fade { length: nearest(sample_rate * crossfade) } }
}

spec fn Synth.holds(self, note: Note) -> Bool {
  any voice in @voices { voice.note == note and voice.is_held }
}

pub fn Synth.obey_all(edit self, commands: [Command]) {
  claim every note: Note {
    @holds(note) == is_left_on(note, (old self).holds(note), commands)
  }

  for done, command in commands {
    invariant every note: Note {
      @holds(note) == is_left_on(note, (old self).holds(note), commands[..done])
    }

    @obey(command)
  }
}

// Whether a command is about another note than this one.
spec fn is_for_another(command: Command, note: Note) -> Bool {
  match command {
    :press(named) | :release(named) | :set_off(named) | :park(named, _) => named != note
    else => false
  }
}

fn Synth.obey(edit self, take command: Command) {
  claim every i, was in old @voices {
    if is_for_another(old command, was.note) { identical(@voices[i], was) and @pace == old @pace }
  }

  // Nor does a note move when its tone, its Time or its Return changes, or when it's let go.
  spec keeps_place = match old command {
    :press(_) | :set_off(_) | :park(_, _) => false
    :travel(settings) => settings.is_on
    else => true
  }

  claim every i, was in old @voices { not keeps_place or @voices[i].trip == was.trip }

  // A note that's struck is at Start.
  claim if old command is :press(note) {
    any voice in @voices { voice.note == note and voice.trip == Trip() }
  }

  match take command {
    :press(note) => @press(note)
    :release(note) => for edit voice in @voices {
      if voice.note == note { voice.is_held = false }
    }
    :set_off(note) => @send_on(note, Trip())
    :park(note, stop) => @send_on(note, Trip.parked_at(stop))
    :route(route) => @next_route = route
    :envelope(envelope) => @envelope = envelope
    :travel(settings) if settings.is_on =>
      @pace = Pace.of(settings.time, settings.returns, nearest(@sample_rate))
    :travel(_) => {
      @pace = Pace {}
      for edit voice in @voices { voice.jump(Trip(), @fade.length) }
    }
  }
}

fn Synth.send_on(edit self, note: Note, trip: Trip) {
  for edit voice in @voices {
    if voice.note == note { voice.jump(trip, @fade.length) }
  }
}

// The stop that each held note is nearest to.
pub fn Synth.stops(self) -> Map<Note, Stop> {
  Map.of(@voices.filter(voice => voice.is_held), voice => (voice.note, voice.trip.nearest_stop()))
}

// A note that's still fading swells again from where it is, since starting from silence would
// click. Its trip starts over.
fn Synth.press(edit self, note: Note) {
  at = @voices.find_where(voice => voice.note == note) else return @voices.push(Voice { note })
  edit fading = @voices[at]
  fading.is_held = true
  fading.age = 0.0
  fading.jump(Trip(), @fade.length)
}

// Whether the newest route that it's been given is silent all the way.
spec fn Synth.is_hushed(self) -> Bool { (@next_route else @fade.to).is_silent() }

// At most how many samples may still have some of an older tone. A fade begins only with a block.
spec fn Synth.lag(self, block_size: Size) -> Int {
  if @next_route is none { return @fade.left }
  if @fade.left == 0 { @fade.length } else { @fade.left + block_size + @fade.length }
}

pub fn Synth.fill(edit self, edit block: [F32]) {
  claim every note: Note { @holds(note) == (old self).holds(note) }

  // Every key that's down plays cycles at its pitch, whatever the tone.
  claim every was in old @voices {
    if was.is_held {
      any now in @voices {
        now.note == was.note
          and identical(
            now.phase,
            phase_after(was.phase, block.size, pitch(was.note), @sample_rate),
          )
      }
    }
  }

  // Where a note gets to depends only on where it was, the pace and the samples that have gone by.
  claim @pace == old @pace
  claim every now in @voices {
    any was in old @voices {
      was.note == now.note and now.trip == was.trip.after(block.size, @pace)
    }
  }

  // Each block brings the newest tone nearer, and once a silent one has arrived there's no sound.
  claim @is_hushed() == old @is_hushed()
  claim @lag(block.size) <= max(old @lag(block.size) - block.size, 0)
  claim if old @is_hushed() and old @lag(block.size) == 0 {
    every sample in block { sample == 0.0 }
  }

  if @fade.left == 0 and @next_route.take() is some(route) {
    @fade.from = replace(edit @fade.to, route)
    @fade.left = @fade.length
  }

  for voice in @voices {
    voice.prepare(edit @fade, block.size * @pace.stride, @sample_rate)
  }

  block.fill(0.0)
  for edit voice in @voices {
    voice.add_to(edit block, @fade, @envelope, @pace, @sample_rate)
  }

  for edit sample in block { sample = bent(sample) }
  @fade.left = max(@fade.left - block.size, 0)
  @voices.retain(voice => voice.is_rising() or voice.level > inaudible)
}
