// The page's keyboard shortcuts.
import widgets/shortcuts { Command }
import ./player
import ./tune

pub type Action = octave_down | octave_up | hold | tune | stop

pub const all: List<Command<Action>> = [
  Command { id: :octave_down, label: "Octave down", keys: "z" },
  Command { id: :octave_up, label: "Octave up", keys: "x" },
  Command { id: :hold, label: "Hold notes", keys: "c" },
  Command { id: :tune, label: "Play or stop the tune", keys: "v" },
  Command { id: :stop, label: "Stop every note", keys: "escape" },
]

var listener = shortcuts.Listener()

// The piano comes first, since some layouts have Z among its keys.
pub fn key_down(event: KeyEvent) {
  if player.key_down(event) { return }
  if @listener.press(event, all) is some(action) and not event.repeat { run(action) }
}

fn run(action: Action) {
  match action {
    :octave_down => player.shift_octave(-1)
    :octave_up => player.shift_octave(1)
    :hold => player.toggle_hold()
    :tune => tune.toggle()
    :stop => {
      tune.stop()
      player.release_all()
    }
  }
}
