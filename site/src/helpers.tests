// Ways to read the page back, which the page tests share.
import math { pi }
import test_tabs { BoundingBox, BrowserTab, css, open_tab, wait }
import ./measure { strength_in }
import ./rules/command { Command }
import ./rules/link
import ./rules/note { Note, note_name }
import ./rules/patch { Patch }
import ./rules/synth { Synth }
import ./rules/tone { Tone }
import ./rules/travel { Stop }
import ./state/mixer { Levels }
import ./state/speaker { Speaker }

// This only tells `heard` which fake has the recording. Each test provides its own.
with Speaker = PlayingSpeaker {}

pub data FakeSpeaker {}

pub FakeSpeaker is Speaker {
  fn send(self, _command: Command) {}
  fn mix(self, _levels: Levels) {}
  fn stops(self) -> Map<Note, Stop> { Map() }
}

// This makes a cycle of A4 just 100 samples.
pub const test_rate = 44_000

// Plays the real synthesizer by the test's clock, and records it from the first command on.
pub shared type PlayingSpeaker {
  pub synth: Synth = Synth(F64(test_rate)),
  pub recording: List<F32> = [],
  pub began: Moment? = none,
}

pub PlayingSpeaker is Speaker {
  fn send(edit self, command: Command) {
    @catch_up()
    @synth.obey_all([command])
  }

  fn mix(edit self, _levels: Levels) { @catch_up() }

  fn stops(edit self) -> Map<Note, Stop> {
    @catch_up()
    @synth.stops()
  }
}

fn PlayingSpeaker.catch_up(edit self) {
  began = @began else Clock.now()
  @began = began
  var block = List.filled(test_rate / 1000, F32(0.0))
  for _ in @recording.size / block.size..(Clock.now() - began).ms() {
    @synth.fill(edit block)
    @recording.extend(block)
  }
}

// What a PlayingSpeaker has played. The times are in milliseconds from the first key's press.
pub fn heard(from: Int, to: Int) -> List<F32> {
  Speaker.mix(Levels {})  // This brings the recording up to date.
  Speaker.recording[from * test_rate / 1000..to * test_rate / 1000]
}

// The strength of one pitch, measured over `width` around that time. A chord needs longer, to
// tell its notes apart.
pub fn strength(at: Int, hertz: F64, width: Int = 10) -> F64 {
  samples = heard(at - width, at + width)[width * 24..width * 64]
  count = samples.size
  faded = strength_in(count, hertz * F64(count) / F64(test_rate), i => {
    F64(samples[i]) * (pi * F64(i) / F64(count)).sin().powi(2)
  })

  // Fading in and out halves it, and a note is played at 0.2.
  2.0 * faded / 0.2
}

pub fn expect_strength(at: Int, hertz: F64, expected: F64, width: Int = 10) {
  expect strength(at, hertz, width: width).is_near(expected, 0.004)
}

// The notes that the speaker has been told to play, and not yet to stop.
pub fn sounding() -> List<Text> {
  var names = List<Text>()
  for call in Speaker.send.calls {
    match call.args.command {
      :press(note) => names.push(note_name(note))
      :release(note) => names.retain(name => name != note_name(note))
      else => {}
    }
  }

  names
}

pub fn heard_tone() -> Tone {
  for call in reverse Speaker.send.calls {
    if call.args.command is :route(route) and route.is_still() { return route.tones[0] }
  }

  panic("the speaker has been sent no still orbit's tone")
}

// One attribute of each match, where the matches are all of one parent's children of their tag.
pub fn attributes(tab: BrowserTab, selector: Str, name: Str) -> List<Text> {
  List.filled_by(tab.count(css(selector)), i => {
    tab.attribute(css("{selector}:nth-of-type({i + 1})"), name)
      else panic("an attribute is missing")
  })
}

// Where the slice draws each copy of a rod. The rod at the back is number 1.
pub fn copies(tab: BrowserTab, number: Int) -> List<Text> {
  attributes(tab, ".slice .rod:nth-of-type({number}) .body path", "transform")
}

// `part` is "body" or "core".
pub fn paint(tab: BrowserTab, number: Int, part: Str) -> Text? {
  tab.attribute(css(".slice .rod:nth-of-type({number}) .{part}"), "fill")
}

pub fn rod_count(tab: BrowserTab) -> Int { tab.count(css(".slice .rod")) }

pub fn number(tab: BrowserTab, selector: Str, name: Str) -> F64 {
  tab.attribute(css(selector), name)?.to_float() else panic("an attribute isn't a number")
}

pub fn lap_summary(tab: BrowserTab) -> Text { tab.texts(css(".lap-summary")).join("") }

// The orbit as it's drawn, such as "translate(0 0) rotate(0) 240 by 480".
pub fn drawn_orbit(tab: BrowserTab) -> Text { drawn_ring(tab, ".orbit") }

pub fn drawn_ends(tab: BrowserTab) -> List<Text> {
  [drawn_orbit(tab), drawn_ring(tab, ".destination")]
}

fn drawn_ring(tab: BrowserTab, ring: Str) -> Text {
  place = tab.attribute(css(ring), "transform") else panic("the orbit has no place")
  "{place} {number(tab, "{ring} .track", "rx")} by {number(tab, "{ring} .track", "ry")}"
}

pub fn open_at_octave(number: Int) -> BrowserTab {
  tab = open_tab("/")
  for _ in 0..(number - 4).abs() {
    tab.press(if number < 4 { "z" } else { "x" })
  }

  tab
}

// Presses at one point of the slice and moves to another, without letting go.
pub fn pull(tab: BrowserTab, from: (F64, F64), to: (F64, F64)) {
  tab.point_at("The slice", from.0, from.1)
  tab.pointer_down()
  tab.point_at("The slice", to.0, to.1)
}

pub fn drag(tab: BrowserTab, from: (F64, F64), to: (F64, F64)) {
  pull(tab, from, to)
  tab.pointer_up()
}

// The whole patch that a tab expect_strength, as its link's code.
pub fn shown_code(tab: BrowserTab) -> Text {
  tab.click("Copy link")
  tab.copied()?.cut('#').1 else panic("no link was copied")
}

pub fn shown_patch(tab: BrowserTab) -> Patch {
  link.patch_of(shown_code(tab)) else panic("the link is damaged")
}

// Lotus's link from before Travel and Body. The oldest links had only the rows, with no seal.
pub const old_lotus_rows = "6.0_0.0.480.0.0_0.25.10.35.30_3.-1.860.100.0.0_1.2.135.230.620.3600_6.4.175.210.440.0_5.4.55.100.895.0_5.0.190.100.0.0_4.-1.24.100.154.3600"
pub const old_lotus_code = "v139.3340871639_{old_lotus_rows}"

// No two of the controls overlap, and the page doesn't scroll sideways to fit them.
pub fn expect_room_of_their_own(tab: BrowserTab, controls: [BoundingBox]) {
  expect not tab.overflows_horizontally(css("html"))
  for i, box in controls { expect not controls[..i].any(other => other.overlaps(box)) }
}

// Lotus, with Travel just turned on.
pub fn open_traveling() -> BrowserTab {
  tab = open_tab("/")
  tab.click("Travel")
  tab
}

// Lotus with Travel on, once End's sliders are set and the stops have been found.
pub fn with_end(settings: [(Str, Str)]) -> BrowserTab {
  tab = open_traveling()
  tab.set_frame_rate(10)
  tab.click("End")
  for (label, position) in settings { tab.type(label, position) }
  wait(100ms)
  tab
}

pub const eight_seconds = ("Time", "240")

// Start is within Lotus's amber heart, where it's silent.
pub fn from_amber_to(end_size: Str) -> BrowserTab {
  tab = with_end([("Size", end_size)])
  tab.click("Start")
  tab.type("Size", "80")
  wait(100ms)
  tab
}
