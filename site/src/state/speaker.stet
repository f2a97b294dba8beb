// The way out to the loudspeaker. It's a port, so that a page test can hear what's sent.
import browser
import sound
import worker { Kept }
import ../rules/command { Command }
import ../rules/held { without_let_go }
import ../rules/limiter { Limiter, ears }
import ../rules/note { Note }
import ../rules/sampling { SampleRate }
import ../rules/synth { Synth }
import ../rules/travel { Stop }
import ./mixer { Levels, Mixer }

// If the audio thread's script takes longer than this to load, the connection may have dropped.
const longest_load = 1s

pub port Speaker {
  send(command: Command)
  mix(levels: Levels)

  // The stop that each held note is nearest to. Only the sound knows, since it keeps the time.
  stops() -> Map<Note, Stop>
}

pub data BrowserSpeaker {}

pub BrowserSpeaker is Speaker {
  fn send(self, command: Command) { post(command) }
  fn mix(self, levels: Levels) { set_levels(levels) }
  fn stops(self) -> Map<Note, Stop> { ask_for_stops() }
}

pub type Trouble = no_web_audio | no_audio_thread | not_loaded | refused

// A browser allows sound only after a click or a key press, so it's `off` until the first note.
// That begins `loading` the audio thread's script, which ends in `playing` or `failed`. After a
// failure, the next note loads it again. A sound that's `playing` or `impossible` stays so.
type Sound = off | loading(Attempt) | failed | playing(AudioContext, Mixer) | impossible(Trouble)

// A context that has failed to load the script won't try again, so each attempt has its own.
data Attempt {
  context: AudioContext,
  is_retry: Bool,
  is_overdue: Bool = false,
  was_struck_again: Bool = false,  // Another note has been struck since it began.
}

var state = Sound.off

// Whether it's loading or playing, the browser may refuse to run it, as during a call. Commands
// still go through, or a key that's let go meanwhile would be stuck when the sound came back.
var is_refused = false

pub live trouble: Trouble? = match @state {
  :impossible(reason) => reason
  :failed => :not_loaded
  :loading(attempt) if attempt.is_retry or attempt.is_overdue => :not_loaded
  else => if @is_refused { :refused } else { none }
}

live audio: AudioContext? = match @state {
  :loading(attempt) => attempt.context
  :playing(context, _) => context
  else => none
}

// Until the first note, this is only the usual one.
pub var sample_rate: SampleRate = 48_000.0

// The commands that the audio thread hasn't been given yet.
var outbox: List<Command> = []

var wanted_levels = Levels {}

// What the audio thread last said, and whether to ask it again.
var reported_stops = Map<Note, Stop>()
var wants_stops = false

fn set_levels(levels: Levels) {
  @wanted_levels = levels
  if @state is :playing(_, mixer) { mixer.set(levels) }
}

// It answers with the last report, which is a frame old if it's asked in each.
fn ask_for_stops() -> Map<Note, Stop> {
  @wants_stops = true
  @reported_stops
}

fn post(command: Command) {
  if command is :press(_) { want_sound() }
  if @state is :impossible(_) { return }

  // Only the newest route matters, and each one is large.
  if command is :route(_) { @outbox.retain(waiting => waiting is not :route(_)) }
  @outbox.push(command)
  wake()
}

fn want_sound() {
  match @state {
    :off => begin_attempt(is_retry: false)
    :failed => begin_attempt(is_retry: true)
    :loading(attempt) => @state = :loading(Attempt { ..attempt, was_struck_again: true })
    :playing(_, _) | :impossible(_) => {}
  }
}

fn begin_attempt(is_retry: Bool) {
  if not window.supports("AudioContext") {
    @state = :impossible(:no_web_audio)
    return
  }

  @outbox = without_let_go(@outbox)
  context = AudioContext()
  @sample_rate = context.sample_rate
  @state = if context.supports("audioWorklet") {
    :loading(Attempt { context, is_retry })
  } else {
    :impossible(:no_audio_thread)
  }
}

task time_attempt {
  run while @state is :loading(_)
  restart on @audio

  await sleep(longest_load)
  if edit @state is :loading(attempt) { attempt.is_overdue = true }
}

// The synthesizer and the limiter last only as long as this runs.
task run_audio {
  restart on @audio

  context = @audio else return
  rate = @sample_rate
  var (source, synth) =
    await sound.keep(context, () => Synth(rate), Synth.fill) else return fail_attempt(context)

  (outlet, _limiter) = await sound.keep(context, () => Limiter(rate), Limiter.fill, channels: ears)
    else return fail_attempt(context)

  start_playing(context, source, outlet)
  await deliver(edit synth)
}

// The connection may have come back for a note that was struck while this attempt was failing.
action fail_attempt(context: AudioContext) {
  overlap if running

  tries_again = @state is :loading(attempt) and attempt.was_struck_again
  @state = :failed
  if tries_again {
    want_sound()
    wake()
  }

  await context.close() catch _ {}
}

// After a long wait, it's too late for the notes that have been let go.
fn start_playing(context: AudioContext, source: AudioNode, outlet: AudioNode) {
  if @state is :loading(attempt) and attempt.is_overdue { @outbox = without_let_go(@outbox) }
  outlet.connect(context.destination)
  @state = :playing(context, Mixer(context, source, outlet, @wanted_levels))
}

fn deliver(edit synth: Kept<Synth>) {
  loop {
    await until not @outbox.is_empty() or @wants_stops
    @wants_stops = false
    commands = replace(edit @outbox, [])
    @reported_stops = await synth.run((edit it) => {
      it.obey_all(commands)
      it.stops()
    })
  }
}

// A phone allows sound only once a finger has lifted, and suspends it again after a call.
action wake() {
  restart if running

  context = @audio else return
  if context.state != :running {
    await context.resume() catch _ {
      @is_refused = true
      return
    }
  }

  @is_refused = false
}
