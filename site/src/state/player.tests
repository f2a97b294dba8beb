import test_tabs { BrowserTab, css, open_tab, role, wait }
import ../helpers { FakeSpeaker, heard_tone, lap_summary, open_at_octave, sounding }
import ../rules/gallery
import ../rules/orbit { Orbit }
import ../rules/spectrum { harmonics }
import ../rules/tone { Tone }
import ../rules/wave { Wave }

with test_tabs, Speaker = FakeSpeaker {}

test "the computer's keys play a chord, and each note ends with its own key" {
  tab = open_tab("/")
  for key in ["a", "e", "g"] { tab.key_down(key) }
  tab.key_repeat("a")
  expect sounding() == ["C4", "D♯4", "G4"]
  tab.key_up("e")
  expect sounding() == ["C4", "G4"]
  expect tab.texts(css(".piano [aria-pressed=true] b")) == ["A", "G"]
}

test "a key that's held through a change of octave still ends its own note" {
  tab = open_tab("/")
  tab.key_down("a")
  tab.click("Octave up")
  tab.key_down("s")
  tab.key_up("a")
  expect sounding() == ["D5"]
  tab.click("Octave up")
  expect tab.is_disabled("Octave up") and tab.is_visible("Octave 6")
}

// The number of each note that the speaker has been told to start, in order.
fn started() -> List<Int> {
  Speaker.send.calls.filter_map(call => if call.args.command is :press(note) {
    Int(note)
  } else {
    none
  })
}

test "in every octave, the computer's keys rise by semitones from its C" {
  set_time_limit(120s)
  (number, c) = each((2, 36), (3, 48), (4, 60), (5, 72), (6, 84))
  tab = open_at_octave(number)
  for key in "awsedftgyhujkolp;".chars { tab.press("{key}") }
  expect started() == List.filled_by(17, i => c + i)
}

test "the keys on the screen play every note from C1 to C8" {
  set_time_limit(120s)
  (number, lowest) = each((2, 24), (4, 48), (6, 72))
  tab = open_at_octave(number)
  for key in 1..=37 {
    tab.press_in(css(".piano button:nth-of-type({key})"), "enter")
  }

  expect started() == List.filled_by(37, i => lowest + i)
}

test "a shortcut such as Ctrl S plays nothing" {
  tab = open_tab("/")
  tab.press("ctrl+s")
  expect Speaker.send.calls.is_empty()
}

test "the page says how fast the point has to go for the latest note" {
  tab = open_tab("/")
  tab.press("h")
  expect tab.is_visible("A4 is 440.0 Hz: 73.3 laps a second, with 6 cycles in each")
  tab.click("Poppy")
  expect tab.is_visible("A4 is 440.0 Hz: 440.0 laps a second, with 1 cycle in each")
}

test "a change to the orbit reaches a held note, without striking it again" {
  tab = open_tab("/")
  tab.key_down("a")
  first = heard_tone()
  expect not first.is_silent()
  tab.type("Squeeze", "40")
  expect heard_tone() != first
  tab.type("Size", "100")
  expect heard_tone().is_silent()
  expect Speaker.send.calls.count(call => call.args.command is :press(_)) == 1
}

test "the speaker is sent the whole tone of the flower and the orbit that are shown" {
  tab = open_tab("/")
  tab.key_down("a")
  for (label, position) in [("Size", "400"), ("Squeeze", "40"), ("Melt", "10")] {
    tab.type(label, position)
  }

  wave = Wave.traced(gallery.lotus.flower, Orbit { radius: 400, squeeze: 40 })
  expect heard_tone() == Tone.of(harmonics(wave, 10))
}

// The middle of a white key, near its front, in pixels. The leftmost of the 22 is number 0.
fn white_key_x(tab: BrowserTab, number: Int) -> F64 {
  tab.bounding_box(css(".piano")).width * (F64(number) + 0.5) / 22.0
}

test "the pointer slides from key to key, and a note lasts until its last holder lets go" {
  tab = open_tab("/")
  tab.point_at(css(".piano"), white_key_x(tab, 0), 90.0)
  expect sounding().is_empty()
  tab.pointer_down()
  expect sounding() == ["C3"]
  tab.point_at(css(".piano"), white_key_x(tab, 3), -50.0)
  expect sounding().is_empty()
  tab.point_at(css(".piano"), white_key_x(tab, 7), 90.0)
  tab.press("a")
  expect sounding() == ["C4"]
  tab.pointer_up()
  expect sounding().is_empty()
}

test "two fingers play two notes, and an interrupted touch leaves neither stuck" {
  tab = open_tab("/")
  tab.finger_down(css(".piano"), white_key_x(tab, 1), 90.0)
  tab.finger_down(css(".piano"), white_key_x(tab, 21), 90.0, finger: 2)
  expect sounding() == ["D3", "C6"]
  tab.cancel_touch()
  expect sounding().is_empty()
}

test "a key that a screen reader clicks sounds for a moment" {
  tab = open_tab("/")
  tab.press_in("F♯4", "enter")
  expect sounding() == ["F♯4"]
  wait(500ms)
  expect sounding().is_empty()
}

test "Hold keeps each note until it's struck again, or Hold is turned off" {
  tab = open_tab("/")
  tab.key_down("a")
  tab.click("Hold")
  tab.key_up("a")
  for key in ["d", "g", "d"] { tab.press(key) }
  expect sounding() == ["C4", "G4"]
  tab.key_down("h")
  tab.key_repeat("h")
  expect sounding() == ["C4", "G4", "A4"]
  tab.press("c")
  expect sounding().is_empty() and not tab.is_checked("Hold")
}

test "the tune plays one note at a time, follows the octave, and leaves nothing sounding" {
  tab = open_tab("/")
  tab.click("Play a tune")
  expect sounding() == ["A2"]
  wait(250ms)
  expect sounding() == ["E3"]
  tab.press("x")
  wait(220ms)
  expect sounding() == ["A4"]
  tab.click("Stop the tune")
  wait(1s)
  expect sounding().is_empty()
}

test "Escape stops the tune and the held notes" {
  tab = open_tab("/")
  for key in ["c", "g", "v"] { tab.press(key) }
  expect sounding() == ["G4", "A2"]
  tab.press("escape")
  wait(1s)
  expect sounding().is_empty() and tab.is_visible("Play a tune")
}

test "the voice's sliders reach the speaker, and say what they've set" {
  tab = open_tab("/")
  tab.type("Attack", "100")
  tab.key_down("a")
  unmelted = heard_tone()
  for (label, position) in [("Melt", "80"), ("Room", "60"), ("Volume", "50"), ("Release", "50")] {
    tab.type(label, position)
  }

  expect tab.texts(css("[aria-label=Voice] .reading")) == ["80%", "0%", "60%", "1.5 s", "780 ms"]
  expect heard_tone() != unmelted
  expect Speaker.mix.calls.last()?.args.levels == Levels { room: 0.6, volume: 0.25 }
  some(:envelope(sent)) = Speaker.send.calls.last()?.args.command else panic("no envelope was sent")
  expect sent.attack.is_near(1.503, 1e-9) and sent.release.is_near(0.78, 1e-9)
}

test "a key that's let go while the help is open doesn't stick" {
  tab = open_tab("/")
  tab.key_down("a")
  tab.click("Help")
  expect tab.is_visible("Things to try")
  tab.key_up("a")
  expect sounding().is_empty()
  tab.click("Back to the glass")
  tab.key_down(";")
  expect sounding() == ["E5"]
}

test "a key that's pressed where it's drawn plays the note that it's named for" {
  tab = open_tab("/")
  for name in ["C♯3", "B4", "A♯5", "C6"] {
    box = tab.bounding_box(role(:button, name))
    tab.point_at(role(:button, name), box.width / 2.0, box.height - 6.0)
    tab.pointer_down()
    expect sounding() == [name]
    tab.pointer_up()
  }
}

test "the help lists every shortcut, and says which go by place" {
  tab = open_tab("/")
  tab.click("Help")
  expect tab.has_text(css(".help"), "where an English keyboard has Z, X, C and V")
  expect tab.count(css(".help dt")) == 7
}

test "an orbit that's exactly on an off-center rod's outline is silent" {
  tab = open_tab("/#2.0_0.-500.200.0.0_0.25.0.0.0_6.-1.200.100.500.0")
  tab.key_down("h")
  expect lap_summary(tab) == "Silent: it's all cobalt" and heard_tone().is_silent()
}
