// Which notes are down, and what is holding each one. A note sounds until its last holder lets go.
import ./command { Command, is_left_on }
import ./note { Note }

pub type Holder = computer_key(Text) | pointer(Int) | tap | audition | tune | latch(Note)

fn Holder.is_hand(self) -> Bool { self is :computer_key(_) | :pointer(_) | :tap }

pub type Held { pub readonly by: Map<Holder, Note> = Map() }

pub fn Held.new() -> Held {
  claim result.by.is_empty()

  Held {}
}

pub spec fn Held.holds(self, note: Note) -> Bool {
  any _, held in @by { held == note }
}

// A holder has one note at a time, so a finger that slides lets go of the key that it left.
pub fn Held.press(edit self, holder: Holder, note: Note) {
  claim @by.get(holder) == note
  claim every other: Holder { other == holder or @by.get(other) == (old @by).get(other) }

  @by[holder] = note
}

pub fn Held.release(edit self, holder: Holder) {
  claim not @by.has(holder)
  claim every other, note in old @by { other == holder or @by.get(other) == note }
  claim every other, _ in @by { (old @by).has(other) }

  _ = @by.swap_remove(holder)
}

// A latched note stays down after the hand has left it.
pub fn Held.latch_hands(edit self) {
  claim every holder, note in old @by { not holder.is_hand() or @by.get(:latch(note)) == note }
  claim every _, note in @by { (old self).holds(note) }

  for holder, note in copy @by {
    if holder.is_hand() { @press(:latch(note), note) }
  }
}

pub fn Held.release_where(edit self, lets_go: pure fn(Holder) -> Bool) {
  claim every holder: Holder {
    @by.get(holder) == if lets_go(holder) { none } else { (old @by).get(holder) }
  }

  @by.retain((holder, _) => not lets_go(holder))
}

// Each note once, from low to high.
pub fn Held.notes(self) -> List<Note> {
  claim every note: Note { result.has(note) == @holds(note) }

  var notes = List<Note>()
  for _, note in @by {
    if not notes.has(note) { notes.push(note) }
  }

  notes.sorted()
}

// What the synthesizer has to be told, to go from playing one set of notes to another.
pub fn changes(before: [Note], after: [Note]) -> List<Command> {
  claim every note: Note {
    is_left_on(note, before.has(note), result) == after.has(note)
  }

  // A note that stays down isn't struck again.
  claim every command in result {
    if command is :press(note) { not before.has(note) }
  }

  releases = before.filter(note => not after.has(note)).map(note => Command.release(note))
  releases + after.filter(note => not before.has(note)).map(note => Command.press(note))
}

expect changes([60, 64], [64, 67]) == [Command.release(60), Command.press(67)]

// What a synthesizer that starts late is told. It plays even a note whose release comes with its
// press, so those that have been let go are left out.
pub fn without_let_go(commands: [Command]) -> List<Command> {
  claim every note: Note {
    result.has(:press(note)) == is_left_on(note, false, commands)
  }

  claim every note: Note { not result.has(:release(note)) }

  var kept = List<Command>()
  for done, command in commands {
    invariant every note: Note {
      kept.has(:press(note)) == is_left_on(note, false, commands[..done])
        and not kept.has(:release(note))
    }

    if command is :release(note) {
      kept.retain(earlier => earlier != :press(note))
    } else {
      kept.push(command)
    }
  }

  kept
}

expect without_let_go([:press(60), :press(64), :release(60), :press(67), :park(67, 16)])
  == [Command.press(64), Command.press(67), Command.park(67, 16)]
