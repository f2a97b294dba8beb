// The way out to the loudspeaker. It's a port, so that a page test can hear what's sent.
import browser
import sound
import ../rules/command { Command }
import ../rules/held { without_let_go }
import ../rules/limiter { Limiter, ears }
import ../rules/note { Note }
import ../rules/sampling { SampleRate }
import ../rules/synth { Synth }
import ../rules/travel { Stop }
import ./mixer { Levels, Mixer }

// If the audio thread's script takes longer than this to load, the connection may have dropped.
const longest_load = 1s

pub port Speaker {
  send(command: Command)
  mix(levels: Levels)

  // The stop that each held note is nearest to. Only the sound knows, since it keeps the time.
  stops() -> Map<Note, Stop>
}

pub data BrowserSpeaker {}

pub BrowserSpeaker is Speaker {
  fn send(self, command: Command) { post(command) }
  fn mix(self, levels: Levels) { set_levels(levels) }
  fn stops(self) -> Map<Note, Stop> { ask_for_stops() }
}

pub type Trouble = no_web_audio | no_audio_thread | not_loaded | refused

// Why this browser can't make the sound at all.
var lasting_trouble: Trouble? = none

// It won't for now, as during a call. Commands still go through, or a key that's let go meanwhile
// would be stuck when the sound came back.
var is_refused = false

// The audio thread's script has failed to load, or is overdue.
var is_cut_off = false

pub live trouble: Trouble? = if @lasting_trouble is not none {
  @lasting_trouble
} else if @is_cut_off {
  :not_loaded
} else if @is_refused {
  :refused
} else {
  none
}

// A browser allows sound only after a click or a key press, so this is made for the first note. One
// that has failed to load the script won't try again, so the next note makes another.
var audio: AudioContext? = none

// Whether another note has been struck since it was made.
var was_struck_again = false

// Until the first note, this is only the usual one.
pub var sample_rate: SampleRate = 48_000.0

// The commands that the audio thread hasn't been given yet.
var outbox: List<Command> = []

// What the audio thread last said, and whether to ask it again.
var reported_stops = Map<Note, Stop>()
var wants_stops = false

var mixing: Mixer? = none
var wanted_levels = Levels {}

fn set_levels(levels: Levels) {
  @wanted_levels = levels
  if @mixing is some(mixing) { mixing.set(levels) }
}

// It answers with the last report, which is a frame old if it's asked in each.
fn ask_for_stops() -> Map<Note, Stop> {
  @wants_stops = true
  @reported_stops
}

fn post(command: Command) {
  if not window.supports("AudioContext") { @lasting_trouble = :no_web_audio }
  if @lasting_trouble is not none { return }
  if command is :press(_) {
    if @audio is none { start_audio() } else { @was_struck_again = true }
  }

  // Only the newest route matters, and each one is large.
  if command is :route(_) { @outbox.retain(waiting => waiting is not :route(_)) }

  @outbox.push(command)
  wake()
}

fn start_audio() {
  @outbox = without_let_go(@outbox)
  @audio = AudioContext()
  @was_struck_again = false
}

// The connection may have come back for a note that was struck while this one was failing.
action abandon(context: AudioContext) {
  overlap if running

  @is_cut_off = true
  @audio = none
  if @was_struck_again {
    start_audio()
    wake()
  }

  await context.close() catch _ {}
}

task watch_loading {
  run while @audio is not none and @mixing is none

  await sleep(longest_load)
  @is_cut_off = true
}

// A phone allows sound only once a finger has lifted, and suspends it again after a call.
action wake() {
  restart if running

  context = @audio else return
  if context.state != :running {
    await context.resume() catch _ {
      @is_refused = true
      return
    }
  }

  @is_refused = false
}

task deliver {
  restart on @audio

  context = @audio else return
  if not context.supports("audioWorklet") {
    @lasting_trouble = :no_audio_thread
    return
  }

  began = Clock.monotonic()
  rate = context.sample_rate
  @sample_rate = rate
  var (node, synth) =
    await sound.keep(context, () => Synth(rate), Synth.fill) else return abandon(context)

  (outlet, _limiter) = await sound.keep(context, () => Limiter(rate), Limiter.fill, channels: ears)
    else return abandon(context)

  if Clock.monotonic() - began >= longest_load { @outbox = without_let_go(@outbox) }
  @is_cut_off = false
  outlet.connect(context.destination)
  @mixing = Mixer(context, node, outlet, @wanted_levels)
  loop {
    await until not @outbox.is_empty() or @wants_stops
    @wants_stops = false
    commands = replace(edit @outbox, [])
    @reported_stops = await synth.run((edit it) => {
      it.obey_all(commands)
      it.stops()
    })
  }
}
