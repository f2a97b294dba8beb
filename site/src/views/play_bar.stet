// The controls above the keys.
import icons { Icon }
import ../rules/note { Note, note_name, pitch }
import ../rules/sampling { played_by }
import ../rules/spectrum { Harmonic, drowning_overtone }
import ../rules/wave { Wave }
import ../state/player
import ../state/speaker { Trouble }
import ../state/tune
import ../state/voice

pub view PlayBar() {
  live played: List<Harmonic> = played_by(voice.note, voice.harmonics, speaker.sample_rate)

  <div class="play-bar">
    <button class="primary small tune" on.click={tune.toggle()}>
      <Icon name={if tune.is_playing { icons.square } else { icons.play }}/>
      if tune.is_playing { "Stop the tune" } else { "Play a tune" }
    </button>
    <label class="hold">
      <input
        type="checkbox"
        role="switch"
        checked={player.is_holding}
        on.change={player.toggle_hold()}
      />
      "Hold"
    </label>
    if speaker.trouble is some(trouble) {
      <p class="danger" role="alert">{advice(trouble)}</p>
    } else if voice.keys_are_silent {
      <p class="pace">"The keys are silent until the orbit crosses a second color."</p>
    } else {
      <p class="pace">{pace(voice.note, voice.wave, @played)}</p>
    }
    <div class="octave">
      <button
        class="ghost icon small"
        aria-label="Octave down"
        disabled={player.octave == player.lowest_octave}
        on.click={player.shift_octave(-1)}
      >
        <Icon name={icons.minus}/>
      </button>
      <span>"Octave {player.octave}"</span>
      <button
        class="ghost icon small"
        aria-label="Octave up"
        disabled={player.octave == player.highest_octave}
        on.click={player.shift_octave(1)}
      >
        <Icon name={icons.plus}/>
      </button>
    </div>
    <div class="volume">
      <Icon name={if player.volume == 0 { icons.volume_x } else { icons.volume_2 }}/>
      <input
        type="range"
        aria-label="Volume"
        min="0"
        max="100"
        value={player.volume}
        on.input={player.set_volume(value)}
      />
    </div>
  </div>
}

table advice(trouble: Trouble) -> Str {
  :no_web_audio    => "This browser couldn't start the sound. Try another browser."
  :no_audio_thread => "This browser couldn't start the sound. Check that the page's address begins with https."
  :not_loaded      => "The sound hasn't loaded. Check your connection, and play a key to try again."
  :refused         => "This browser has paused the sound, as it does during a call. Play a key to try again."
}

fn pace(note: Note, wave: Wave, played: [Harmonic]) -> Text {
  if wave.is_silent() {
    return "{note_name(note)} rests at this stop, which is all {wave.colors[0].name}."
  }

  laps = wave.laps_per_second(pitch(note)).to_fixed(1)
  cycles = wave.cycles_per_lap().with_noun("cycle", "cycles")
  mostly = drowning_overtone(played).map(number => ", but mostly {hertz(note, number)}") else ""
  "{note_name(note)} is {hertz(note, 1)}{mostly}: {laps} laps a second, with {cycles} in each"
}

fn hertz(note: Note, harmonic: Int) -> Text { "{(pitch(note) * F64(harmonic)).to_fixed(1)} Hz" }
