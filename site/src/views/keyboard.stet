// The piano keys. One element hears every pointer, so that a finger can slide from key to key.
import ../rules/note { Note, is_sharp, note_name }
import ../rules/piano { PianoKey }
import ../state/absence
import ../state/player

// A narrower window has room for only one octave.
const width_for_three_octaves = 700

var window_width = Window.size().0

live keys = if @window_width < width_for_three_octaves {
  piano.layout(player.home_note, player.home_note + 12)
} else {
  piano.layout(player.home_note - 12, player.home_note + 24)
}

// The note under each pointer that went down on the keys, or none if it has slid off them.
var fingers = Map<Int, Note?>()

// The keys are one stop for Tab, and the arrows move along them to the notes that have no letter.
var last_focused: Note? = none

live tab_stop = @keys.first_where(key => key.note == @last_focused)?.note else player.home_note

task watch_width {
  loop {
    await Window.wait_for(["resize"])
    @window_width = Window.size().0
  }
}

task forget_fingers_on_leaving {
  run while not @fingers.is_empty()

  await absence.wait_for_leaving()
  @fingers = Map()
}

fn touch(event: PointerEvent) {
  under = piano.note_at(@keys, event.x / event.width, event.y / event.height)
  if @fingers.get(event.id) == some(under) { return }
  @fingers[event.id] = under
  match under {
    some(note) => player.strike(:pointer(event.id), note)
    none => player.release(:pointer(event.id))
  }
}

fn lift(event: PointerEvent) {
  _ = @fingers.swap_remove(event.id)
  player.release(:pointer(event.id))
}

fn focus_key(note: Int) {
  if @keys.any(key => key.note == note) { Window.focus("key-{note}") }
}

// Enter and a screen reader click a key without holding it.
action tap(note: Note) {
  restart if running

  player.strike(:tap, note)
  await sleep(400ms)
  player.release(:tap)
}

pub view Keyboard() {
  <div
    class="piano"
    role="group"
    aria-label="Keys"
    on.pointerdown={if event.button == 0 { touch(event) }}
    on.pointermove={if @fingers.has(event.id) { touch(event) }}
    on.pointerup={lift(event)}
    on.pointercancel={lift(event)}
    on.contextmenu={event.prevent_default()}
  >
    for key in @keys { <Ivory piano_key={key}/> }
  </div>
}

view Ivory(piano_key: PianoKey) {
  live note = piano_key.note

  <button
    class="plain"
    class.sharp={is_sharp(@note)}
    id="key-{@note}"
    tabindex={if @note == @tab_stop { 0 } else { -1 }}
    aria-label={note_name(@note)}
    aria-pressed={player.notes.has(@note)}
    style.left="{piano_key.left * 100.0}%"
    style.width="{piano_key.width * 100.0}%"
    style.height="{if is_sharp(@note) { piano.sharp_length * 100.0 } else { 100.0 }}%"
    on.click={if event.click_count == 0 { tap(@note) }}
    on.focus={@last_focused = @note}
    on.keydown.left={focus_key(@note - 1)}
    on.keydown.right={focus_key(@note + 1)}
  >
    if @note % 12 == 0 { <small>{note_name(@note)}</small> }
    if piano.letter_for(@note - player.home_note) is some(letter) { <b>{letter}</b> }
  </button>
}
