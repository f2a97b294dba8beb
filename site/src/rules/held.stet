// Which notes are down, and what is holding each one. A note sounds until its last holder lets go.
import ./note { Note }
import ./synth { Command }

pub type Holder = computer_key(Text) | pointer(Int) | tap | audition | tune | latch(Note)

fn Holder.is_hand(self) -> Bool { self is :computer_key(_) | :pointer(_) | :tap }

pub type Held { pub readonly by: Map<Holder, Note> = Map() }

pub fn Held.new() -> Held { Held {} }

// A holder has one note at a time, so a finger that slides lets go of the key that it left.
pub fn Held.press(edit self, holder: Holder, note: Note) { @by[holder] = note }

pub fn Held.release(edit self, holder: Holder) {
  claim not @by.has(holder)
  claim every other, note in old @by { other == holder or @by.get(other) == note }

  _ = @by.swap_remove(holder)
}

// A latched note stays down after the hand has left it.
pub fn Held.latch_hands(edit self) {
  for holder, note in copy @by {
    if holder.is_hand() { @press(:latch(note), note) }
  }
}

pub fn Held.release_where(edit self, lets_go: fn(Holder) -> Bool) {
  @by.retain((holder, _) => not lets_go(holder))
}

// Each note once, from low to high.
pub fn Held.notes(self) -> List<Note> {
  var notes = List<Note>()
  for _, note in @by {
    if not notes.has(note) { notes.push(note) }
  }

  notes.sorted()
}

// What the synthesizer has to be told, to go from playing one set of notes to another.
pub fn changes(before: [Note], after: [Note]) -> List<Command> {
  releases = before.filter(note => not after.has(note)).map(note => Command.release(note))
  releases + after.filter(note => not before.has(note)).map(note => Command.press(note))
}

expect changes([60, 64], [64, 67]) == [Command.release(60), Command.press(67)]
