// Where the keys are, on the screen and on the computer's keyboard.
import ./note { Note, is_sharp }

// The computer's keys that play, rising by semitones from a C. They go by position, so they make
// the shape of a piano in any layout.
const codes: List<Text> = [
  "KeyA", "KeyW", "KeyS", "KeyE", "KeyD", "KeyF", "KeyT", "KeyG", "KeyY", "KeyH", "KeyU", "KeyJ",
  "KeyK", "KeyO", "KeyL", "KeyP", "Semicolon",
]

pub const sharp_length = 0.6
const sharp_width = 0.62

pub fn semitones_of(code: Str) -> Int? { codes.find(code) }

pub fn letter_for(semitones: Int) -> Str? {
  (try codes.get(semitones)).strip_prefix("Key") else ";"
}

// Places and widths are shares of the whole keyboard's.
pub data PianoKey { key note: Note, left: F64, width: F64 }

// The keys from one C to another.
pub fn layout(lowest: Note, highest: Note) -> List<PianoKey> {
  white = 1.0 / F64((highest - lowest) / 12 * 7 + 1)
  var keys = List<PianoKey>(), edge = 0.0
  for note in lowest..=highest {
    if is_sharp(note) {
      keys.push(PianoKey {
        note,
        left: edge - white * sharp_width / 2.0,
        width: white * sharp_width,
      })
    } else {
      keys.push(PianoKey { note, left: edge, width: white })
      edge += white
    }
  }

  keys
}

// The note under a point, whose coordinates are shares of the keyboard's width and height.
pub fn note_at(keys: [PianoKey], x: F64, y: F64) -> Note? {
  if y < 0.0 or y > 1.0 { return none }
  under = keys.filter(key => key.left <= x < key.left + key.width).map(key => key.note)
  if y < sharp_length and under.first_where(is_sharp) is some(sharp) { return sharp }
  under.first_where(note => not is_sharp(note))
}

test "a sharp lies over the top of the two keys beside it" {
  keys = layout(60, 72)
  expect note_at(keys, 0.12, 0.3) == 61 and note_at(keys, 0.13, 0.3) == 61
  expect note_at(keys, 0.12, 0.8) == 60 and note_at(keys, 0.13, 0.8) == 62
  expect note_at(keys, 0.99, 0.1) == 72
  expect note_at(keys, 1.01, 0.5) is none and note_at(keys, 0.5, -0.1) is none
}
