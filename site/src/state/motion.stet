// What moves while notes are down: a point for each note, its stop, and the orbit's breathing.
import math { tau }
import ../rules/note { Note, pitch }
import ../rules/travel { Stop }
import ../rules/wave { lap_rate }
import ./keys
import ./player
import ./speaker { Speaker }
import ./stops
import ./studio
import ./voice

// The real point makes hundreds of laps a second, so it's drawn this many times slower.
pub const slow_motion = 200

const seconds_per_breath = 4.0

// How far round the lap each note's point is.
pub var points = Map<Note, F64>()

var nearest_stops = Map<Note, Stop>()

// A note that the speaker hasn't reported yet is where it began.
pub fn stop_of(note: Note) -> Stop {
  if not studio.travels { return 0 }
  if keys.down.by.get(:audition) == note {
    studio.chosen.stop
  } else {
    @nearest_stops.get(note) else 0
  }
}

// How far through a breath the orbit is, from 0 to 1.
var breath = 0.0

// From 0, when the orbit has its full size, to 1, when it has shrunk the most.
pub live exhaled = (1.0 - (tau * @breath).cos()) / 2.0

// A new note's point sets off from where the last one had got to, so that a tune goes on round.
var start = 0.0

live is_moving = not player.notes.is_empty()

task race {
  restart on @is_moving

  @points = Map()
  @nearest_stops = Map()
  var last_frame = await Window.next_frame()
  while @is_moving or @breath > 0.0 {
    now = await Window.next_frame()

    // A hidden tab gets no frames, so a long gap counts as a short one.
    advance(min(now - last_frame, 100.0) / 1000.0)
    last_frame = now
  }
}

fn advance(seconds: F64) {
  @nearest_stops = if studio.travels { Speaker.stops() } else { Map() }
  var moved = Map<Note, F64>()
  for note in player.notes {
    laps = laps_per_second(note) * seconds / F64(slow_motion)
    moved[note] = ((@points.get(note) else @start) + laps).floor_mod(1.0)
  }

  @start = moved.values().first() else @start
  @points = moved
  breathe(seconds)
}

fn laps_per_second(note: Note) -> F64 {
  survey = stops.latest else return voice.wave.laps_per_second(pitch(note))
  lap_rate(pitch(note), survey.cycles[stop_of(note)])
}

// After the last note the orbit finishes its breath, so that a fading note doesn't change abruptly.
// While notes travel it doesn't breathe, so afterward it begins from its full size.
fn breathe(seconds: F64) {
  @breath += seconds / seconds_per_breath
  if @breath >= 1.0 or studio.travels { @breath = 0.0 }
}
