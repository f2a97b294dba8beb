// What the page tells the synthesizer.
import ./note { Note }
import ./route { Route }
import ./travel { Stop, Travel }

// In seconds.
pub data Envelope { attack: F64 = 0.01, release: F64 = 0.3 }

// A press sets a note off too, so `set_off` is for one that's already down.
pub type Command =
  | press(Note)
  | release(Note)
  | set_off(Note)
  | park(Note, Stop)
  | route(Route)
  | envelope(Envelope)
  | travel(Travel)

// Whether a note is left on: the last command that names it decides.
pub spec fn is_left_on(note: Note, was_on: Bool, commands: [Command]) -> Bool {
  claim if not commands.has(:release(note)) { result == (was_on or commands.has(:press(note))) }
  claim if not commands.has(:press(note)) {
    result == (was_on and not commands.has(:release(note)))
  }

  last = commands.last() else return was_on
  match last {
    :press(named) if named == note => true
    :release(named) if named == note => false
    else => is_left_on(note, was_on, commands[..commands.size - 1])
  }
}
