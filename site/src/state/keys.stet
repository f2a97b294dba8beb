// The notes that are down. Only `change` can change them, so the speaker always hears of it.
import ../rules/command { is_left_on }
import ../rules/held { Held, changes }
import ../rules/note { Note }
import ./speaker { Speaker }

pub var down = Held()

pub fn change(make_change: pure fn(edit Held)) { @down = changed_aloud(@down, make_change) }

// The speaker is told to stop each note that nothing holds any more, and to start each new one.
fn changed_aloud(before: Held, make_change: pure fn(edit Held)) -> Held {
  claim every note: Note {
    is_left_on(note, before.holds(note), Speaker.send.calls.map(call => call.args.command))
      == result.holds(note)
  }

  var after = before
  make_change(edit after)
  commands = changes(before.notes(), after.notes())
  for command in commands { Speaker.send(command) }
  prove identical(Speaker.send.calls.map(call => call.args.command), commands)
  after
}
