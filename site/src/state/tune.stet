// A tune that plays by itself, which leaves both hands free for the glass.
import ./player

const beat = 220ms

// Four broken chords, in semitones from the keyboard's C.
const chords: List<List<Int>> = [
  [-15, -8, -3, 0, 4, 11, 4, 0],
  [-19, -12, -3, 0, 4, 9, 4, 0],
  [-12, -5, 0, 2, 4, 7, 4, 2],
  [-17, -10, -5, -1, 2, 9, 7, 2],
]

pub var is_playing = false

pub fn toggle() { @is_playing = not @is_playing }
pub fn stop() { @is_playing = false }

task play {
  restart on @is_playing

  player.release(:tune)
  while @is_playing {
    for chord in chords {
      for semitones in chord {
        player.press(:tune, player.home_note + semitones)
        await sleep(beat)
      }
    }
  }
}
