// Notes are numbered as in MIDI, where 60 is middle C.
pub type Note = Int where 0 <= it <= 127

const names: List<Text> = ["C", "C♯", "D", "D♯", "E", "F", "F♯", "G", "G♯", "A", "A♯", "B"]

// The build works these out, so a proof knows each one.
const pitches: List<F64> = List.filled_by(128, note => 440.0 * (F64(note - 69) / 12.0).exp2())

// In cycles a second.
pub fn pitch(note: Note) -> F64 {
  claim 8.0 <= result <= 12_600.0

  pitches[note]
}

// A4 is 440 Hz, and every note is the twelfth root of two higher than the one below.
pub proof fn is_in_tune(note: Note) {
  claim pitch(69) == 440.0
  claim if note > 0 {
    (pitch(note) / pitch(note - 1) - 1.059_463_094).abs() <= 1e-9
  }
}

pub fn note_name(note: Note) -> Text { "{names[note % 12]}{note / 12 - 1}" }

pub fn is_sharp(note: Note) -> Bool { note % 12 is 1 | 3 | 6 | 8 | 10 }

expect pitch(57) == 220.0 and note_name(57) == "A3"
expect note_name(61) == "C♯4" and is_sharp(61) and not is_sharp(64)
