// The words "but mostly", in the line above the keys.
import test_tabs { css, open_tab }
import ../helpers { FakeSpeaker, heard_tone, open_at_octave }
import ../measure { strength_in }
import ../rules/tone { Tone }
import ../state/speaker { Speaker }

with test_tabs, Speaker = FakeSpeaker {}

// Six matching rods are halfway between six others, and a hair farther out.
const near_repeat = "/#6.0_0.0.560.0.0_0.25.0.0.0_6.-1.80.100.600.0_6.-1.80.100.602.3600"

test "a lap that nearly repeats isn't slowed, and the page says what's mostly heard" {
  tab = open_tab(near_repeat)
  tab.press("h")
  expect tab.texts(css(".pace"))
    == ["A4 is 440.0 Hz, but mostly 880.0 Hz: 73.3 laps a second, with 6 cycles in each"]
}

// The strength of one harmonic in the tone that the speaker was sent, as a note that has `octaves`
// of overtones would play it.
fn heard_strength(tone: Tone, octaves: Int, number: Int) -> F64 {
  strength_in(512, F64(number), i => tone.height_at(F64(i) / 512.0, octaves))
}

test "the words come and go with the tone, which they don't change" {
  tab = open_tab(near_repeat)
  tab.press("h")
  expect [1, 2].map(number => heard_strength(heard_tone(), 5, number).to_fixed(3))
    == ["0.017", "1.254"]
  tab.click("Lotus")
  expect tab.has_text(css(".pace"), "A4 is 440.0 Hz: ")
  tab.type("Squeeze", "5")
  expect tab.has_text(css(".pace"), "A4 is 440.0 Hz, but mostly 1320.0 Hz: ")
  expect [1, 3].map(number => heard_strength(heard_tone(), 5, number).to_fixed(3))
    == ["0.030", "0.807"]
}

test "the line names an overtone just when the key plays one over ten times its own pitch" {
  set_time_limit(5m)

  // At 48 kHz, A2, A4 and A6 have room for this many octaves of overtones.
  (place, hertz, octaves) = each((2, 110.0, 7), (4, 440.0, 5), (6, 1760.0, 3))
  tab = open_at_octave(place)
  tab.click(each("Lotus", "Daisy", "Poppy"))
  tab.press_in("The slice", "right")
  tab.press("h")
  for (melt, squeeze) in [("0", "0"), ("100", "0"), ("25", "5"), ("60", "30")] {
    tab.type("Melt", melt)
    tab.type("Squeeze", squeeze)
    tone = heard_tone()
    strengths = List.filled_by(1 << octaves, i => heard_strength(tone, octaves, i + 1))
    var strongest = 0
    for i, strength in strengths {
      if strength > strengths[strongest] { strongest = i }
    }

    words = if strengths[strongest] > 10.0 * strengths[0] {
      ", but mostly {(hertz * F64(strongest + 1)).to_fixed(1)} Hz"
    } else {
      ""
    }

    expect tab.has_text(css(".pace"), " is {hertz.to_fixed(1)} Hz{words}: ")
  }
}

test "a silent lap is said to be nothing else" {
  tab = open_tab(near_repeat)
  tab.press("h")
  tab.type("Size", "100")
  expect tab.texts(css(".pace")) == ["The keys are silent until the orbit crosses a second color."]
}
