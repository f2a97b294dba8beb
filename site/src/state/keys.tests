import test_tabs { open_tab }
import ../helpers { FakeSpeaker, sounding }

with test_tabs, Speaker = FakeSpeaker {}

// K is an octave above A, so after a change of octave, two keys can hold the same note.
table Letter | name_of_note: Str | octaves_up: Int {
  a          | "C"               | 0
  g          | "G"               | 0
  k          | "C"               | 1
}

// To move a key is to press it if it's up, and to let it go if it's down.
type Step = move(Letter) | toggle_hold | other_octave | escape

test "after any run of keys, just the notes that a hand or Hold has are sounding" (
  steps: [Step; 12],
) {
  set_time_limit(5m)
  tab = open_tab("/")
  var depressed = Set<Letter>(), by_hand = Map<Letter, Text>(), latched = Set<Text>()
  var is_holding = false, octave = 4
  for step in steps {
    match step {
      :move(letter) if depressed.has(letter) => {
        tab.key_up(letter.name)
        _ = depressed.swap_remove(letter)
        _ = by_hand.swap_remove(letter)
      }
      :move(letter) => {
        tab.key_down(letter.name)
        depressed.add(letter)
        name = "{letter.name_of_note}{octave + letter.octaves_up}"
        if not is_holding {
          by_hand[letter] = name
        } else if latched.has(name) {
          _ = latched.swap_remove(name)
        } else {
          latched.add(name)
        }
      }
      :toggle_hold => {
        tab.press("c")
        is_holding = not is_holding
        latched = if is_holding { Set.of(by_hand.values()) } else { Set() }
      }
      :other_octave => {
        tab.press(if octave == 4 { "x" } else { "z" })
        octave = if octave == 4 { 5 } else { 4 }
      }
      :escape => {
        tab.press("escape")
        by_hand = Map()
        latched = Set()
      }
    }

    expected = Set.of(by_hand.values() + latched.keys())
    expect Set.of(sounding()) == expected and sounding().size == expected.size
  }
}
