// The page's keyboard shortcuts.
import widgets/shortcuts { Command }
import ./hands
import ./keepsakes
import ./player
import ./tune

pub type Action = octave_down | octave_up | hold | tune | stop | undo | redo

// Like the piano's keys, these are wherever an English keyboard has their letters.
const by_place: List<Command<Action>> = [
  Command { id: :octave_down, label: "Octave down", keys: "z" },
  Command { id: :octave_up, label: "Octave up", keys: "x" },
  Command { id: :hold, label: "Hold notes", keys: "c" },
  Command { id: :tune, label: "Play or stop the tune", keys: "v" },
]

const by_letter: List<Command<Action>> = [
  Command { id: :stop, label: "Cancel a drag, or stop every note", keys: "escape" },
  Command { id: :undo, label: "Undo", keys: "mod+z" },
  Command { id: :redo, label: "Redo", keys: "mod+shift+z" },
]

pub const all = by_place + by_letter

var listener = shortcuts.Listener()

pub fn key_down(event: KeyEvent) {
  if player.key_down(event) { return }
  english = KeyEvent { ..event, key: (event.code.strip_prefix("Key") else "").lower_ascii() }
  action = @listener.press(english, by_place) else @listener.press(event, by_letter) else return
  if not event.repeat { run(action) }
}

pub fn run(action: Action) {
  match action {
    :octave_down => player.shift_octave(-1)
    :octave_up => player.shift_octave(1)
    :hold => player.toggle_hold()
    :tune => tune.toggle()
    :stop | :undo | :redo if hands.is_dragging => hands.cancel()
    :undo => keepsakes.step(:back)
    :redo => keepsakes.step(:forward)
    :stop => {
      tune.stop()
      player.release_all()
    }
  }
}
