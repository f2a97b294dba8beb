// What starts and stops the notes, and the voice that they're played in.
import ../rules/command { Command }
import ../rules/held { Held, Holder }
import ../rules/note { Note }
import ../rules/piano
import ../rules/spectrum { Percent }
import ./absence
import ./keys
import ./mixer { Levels }
import ./speaker { Speaker }
import ./studio
import ./voice

pub const lowest_octave = 2
pub const highest_octave = 6

pub var octave = 4
pub var volume: Percent = 80
pub var is_holding = false

// Each note that has been played, with the latest last.
var struck: List<Note> = []

live has_played = not @struck.is_empty()
pub live notes = keys.down.notes()
pub live latest_note: Note = @struck.last() else 60
pub live newest_held: Note? = @struck.last_where(note => @notes.has(note))

// The C that the computer's A key plays.
pub live home_note: Note = 12 * (@octave + 1)

pub fn press(holder: Holder, note: Note) {
  @struck.retain(other => other != note)
  @struck.push(note)
  was_down = @notes.has(note)
  keys.change((edit it) => {
    it.release(:audition)
    it.press(holder, note)
  })

  if not studio.travels { return }
  if holder == :audition {
    send_setting(:park(note, studio.chosen.stop))
  } else if was_down {
    send_setting(:set_off(note))
  }
}

// A key that a person has struck. With Hold on, it stays down until it's struck again.
pub fn strike(holder: Holder, note: Note) {
  if not @is_holding {
    press(holder, note)
  } else if keys.down.by.has(:latch(note)) {
    release(:latch(note))
  } else {
    press(:latch(note), note)
  }
}

pub fn toggle_hold() {
  @is_holding = not @is_holding
  if @is_holding {
    keys.change((edit it) => it.latch_hands())
  } else {
    keys.change((edit it) => it.release_where(holder => holder is :latch(_)))
  }
}

pub fn release_all() { keys.change((edit it) => it = Held()) }

// Sounds the latest note if no key is down, so that a drag can be heard. Any key takes over.
pub fn audition() {
  if @notes.is_empty() { press(:audition, @latest_note) }
}

pub fn release(holder: Holder) { keys.change((edit it) => it.release(holder)) }

pub fn set_volume(volume: Percent) { @volume = volume }

pub fn shift_octave(by: Int) {
  @octave = (@octave + by).clamp(lowest_octave, highest_octave)
}

// Returns whether it's one of the keys that play.
pub fn key_down(event: KeyEvent) -> Bool {
  if event.ctrl or event.meta or event.alt { return false }
  semitones = piano.semitones_of(event.code) else return false
  event.prevent_default()
  if not event.repeat { strike(:computer_key(event.code), @home_note + semitones) }
  true
}

pub fn key_up(event: KeyEvent) {
  // A Mac reports no key's release while Command is down.
  if event.key == "Meta" { lift_hands() } else { release(:computer_key(event.code)) }
}

fn lift_hands() {
  keys.change((edit it) => it.release_where(holder => holder is :computer_key(_) | :pointer(_)))
}

task lift_hands_on_leaving {
  loop {
    await absence.wait_for_leaving()
    lift_hands()
  }
}

fn send_setting(command: Command) {
  proved require command is not :press(_) | :release(_)

  Speaker.send(command)
}

task send_route {
  run while @has_played
  restart on voice.route

  if voice.route is some(route) { send_setting(:route(route)) }
}

task send_travel {
  run while @has_played
  restart on studio.patch.travel

  send_setting(:travel(studio.patch.travel))
}

task send_shaping {
  run while @has_played
  restart on studio.shaping, @volume

  send_setting(:envelope(studio.shaping.envelope()))
  Speaker.mix(Levels {
    room: F64(studio.shaping.room) / 100.0,
    volume: (F64(@volume) / 100.0).powi(2),
  })
}
