import math { pi }
import ../measure { harmonic_in, strength_in }
import ./flower { Flower }
import ./gallery
import ./orbit { Orbit }
import ./patch { Shaping }
import ./rod { Rod }
import ./sampling { played_by }
import ./spectrum { Harmonic, bars, harmonics }
import ./survey { Plan, Survey }
import ./travel { Travel, last_stop, stop_between }
import ./trip { stop_length }
import ./wave { Wave }

const rate = 48_000
const a4 = 69
const dot = Rod { color: :ruby, radius: 90, distance: 500 }

fn square() -> Wave { Wave.of([:ruby, :cobalt]) }

fn still_tone(tone: Tone) -> Command { :route(Route.still(tone)) }

fn playing(wave: Wave, note: Note) -> Synth {
  var synth = Synth(F64(rate))
  synth.obey(still_tone(Tone.of(harmonics(wave, 0))))
  synth.obey(:press(note))
  synth
}

fn Synth.listen(edit self, milliseconds: Size) -> List<F32> {
  var samples = List<F32>(), block = List.filled(rate / 1000, F32(0.0))
  for _ in 0..milliseconds {
    @fill(edit block)
    samples.extend(block)
  }

  samples
}

// A tenth of a second from after the attack, which holds whole cycles of any multiple of 10 Hz.
fn Synth.steady_sound(edit self) -> List<F32> {
  _ = @listen(30)
  @listen(100)
}

fn loudness_at(samples: [F32], hertz: Int, sample_rate: Int = rate) -> F64 {
  strength_in(samples.size, F64(hertz * samples.size) / F64(sample_rate), i => F64(samples[i]))
}

test "a key keeps its pitch, whatever the repeats and the orbit" {
  orbit = Orbit { x: each(0, 150), radius: 500, squeeze: each(0, 30) }
  var synth = playing(Wave.traced(Flower(each(2..=12), :ink, [dot]), orbit), a4)
  samples = synth.steady_sound()

  // The lowest harmonic may be faint. The pitch is the rate that the strong ones have in common.
  var common = 0
  for hertz in 440..=8800 by 440 {
    if loudness_at(samples, hertz) > 0.002 { common = common.gcd(hertz) }
  }

  expect common == 440
  for wrong in [40, 110, 220, 430, 450, 660] { expect loudness_at(samples, wrong) < 0.00001 }
}

// Times a wave that rises through zero once in each cycle.
fn cycles_per_sample(samples: [F32]) -> F64 {
  var rises = List<F64>()
  for i in 1..samples.size {
    (before, after) = (F64(samples[i - 1]), F64(samples[i]))
    if before < 0.0 <= after { rises.push(F64(i) - after / (after - before)) }
  }

  F64(rises.size - 1) / (rises[rises.size - 1] - rises[0])
}

test "every note sounds at its own pitch, whatever the sample rate" {
  sample_rate = each(44_100, 48_000, 96_000)
  tone = Tone.of(harmonics(square(), 0)[..1])
  var hertz = 8.175_799  // The C that's five octaves below middle C.
  for note in 0..=127 {
    var synth = Synth(F64(sample_rate))
    synth.obey(still_tone(tone))
    synth.obey(:press(note))
    _ = synth.listen(30)
    heard = cycles_per_sample(synth.listen(if note < 36 { 800 } else { 100 })) * F64(sample_rate)

    // A cent is 0.0006.
    expect (heard / hertz).is_near(1.0, 0.0001)
    hertz *= 1.059_463_094
  }
}

test "the overtones that are heard are those of the wave" {
  var synth = playing(square(), a4)
  samples = synth.steady_sound()
  expect loudness_at(samples, 440).is_near(0.2 * 4.0 / pi, 0.0001)
  expect loudness_at(samples, 880) < 0.0001
  expect loudness_at(samples, 1320).is_near(0.2 * 4.0 / pi / 3.0, 0.0001)
}

// A thin spike has every harmonic, and they're all about as strong.
fn spike() -> Wave {
  Wave.of(List.filled_by(1000, i => if i == 300 { :ruby } else { :cobalt }))
}

test "a note has every harmonic up to the 256th or 12 kHz, as strong as its bar shows" {
  (note, hertz, count) =
    each((33, 55, 256), (45, 110, 109), (57, 220, 54), (69, 440, 27), (105, 3520, 3))
  var synth = playing(spike(), note)
  _ = synth.listen(30)
  samples = synth.listen(200)
  shown = bars(spike(), harmonics(spike(), 0))
  for number in 1..=count {
    heard = loudness_at(samples, number * hertz) / 0.2
    in_spike = 4.0 * (pi * F64(number) / 1000.0).sin() / (pi * F64(number))

    // Reading between a table's entries dulls the 48th by 0.2%, and the 256th by 5%.
    expect (heard / in_spike).is_near(1.0, 0.055)
    if number <= 48 {
      expect (heard / shown[number - 1].strength).is_near(1.0, 0.003)
    }
  }
}

// This spike is on the crest of Body's tone, and the two just reach the bend that's meant for
// chords.
test "Body leaves the overtones of even a very tall wave as they were, to three places" {
  width = each(4, 8, 30)
  bare = harmonics(
    Wave.of(List.filled_by(1000, i => if 240 <= i < 240 + width { :ruby } else { :cobalt })),
    0,
  )
  (note, hertz) = each((45, 110), (69, 440))
  [without, full] = [0, 100].map(body => {
    var synth = ready([still_tone(Tone.of(with_body(bare, body))), :press(note)])
    synth.steady_sound()
  }) else panic("there are two")

  expect (loudness_at(full, hertz) / 0.2).is_near(1.0, 0.0005)
  for number in 2..=32 {
    change = loudness_at(full, number * hertz) - loudness_at(without, number * hertz)
    expect change.abs() / 0.2 < 0.0005
  }
}

test "an orbit within any one color makes no sound at all" {
  flower = Flower(6, :ink, [Rod { ..dot, color: each(:ruby, :cobalt, :pearl) }])
  var synth = playing(Wave.traced(flower, Orbit { y: -500, radius: 60 }), a4)
  expect synth.listen(100).all(sample => sample == 0.0)
}

test "a high note has no overtone folded back from above hearing" {
  var synth = playing(square(), a4 + 36)

  // The seventh harmonic of 3,520 Hz would come back at 48,000 less 24,640.
  expect loudness_at(synth.steady_sound(), 23_360) < 0.00001
}

test "a note is nothing but its own harmonics, even when the next would only just fold back" {
  // The 32nd harmonic of 440 Hz is 14,080 Hz, which is just over half of this rate.
  sample_rate = 28_000
  var synth = Synth(F64(sample_rate))
  synth.obey_all([still_tone(Tone.of(harmonics(spike(), 0))), :press(a4)])
  _ = synth.listen(30)
  samples = synth.listen(100)[..sample_rate / 10]
  for hertz in 40..14_000 by 40 {
    if hertz % 440 != 0 { expect loudness_at(samples, hertz, sample_rate) < 0.000001 }
  }
}

test "the sound passes through each color's height, in the order that they're crossed" {
  var synth = playing(Wave.of([:ruby, :jade, :amber, :cobalt, :ink, :pearl, :aqua]), 33)
  samples = synth.listen(40)

  // A cycle at 55 Hz is 18 ms, so the second is past the attack.
  for i, height in [3.0, -1.0, 2.0, -3.0, 0.0, 1.0, -2.0] {
    middle = nearest((1.0 + (F64(i) + 0.5) / 7.0) * F64(rate) / 55.0)
    expect F64(samples[middle]).is_near(0.2 * height / 3.0, 0.003)
  }
}

test "a held note takes the newest tone within a fiftieth of a second" {
  var synth = playing(square(), a4)
  _ = synth.listen(1)
  synth.obey(still_tone(Tone.of(harmonics(square(), 50))))
  synth.obey(still_tone(Tone.silence()))
  _ = synth.listen(21)
  expect synth.listen(10).all(sample => sample == 0.0)
}

test "a key that's held through a silence sounds again with the next tone" {
  var synth = playing(Wave.of([:ruby]), a4)
  expect synth.listen(500).all(sample => sample == 0.0)
  synth.obey(still_tone(Tone.of(harmonics(square(), 0))))
  expect loudness_at(synth.steady_sound(), 440).is_near(0.2 * 4.0 / pi, 0.0001)
}

test "the lowest and highest notes end, at either end of each slider and of the sample rates" {
  var synth = Synth(each(3_000.0, 768_000.0))
  synth.obey(:envelope(Shaping { attack: each(0, 100), release: each(0, 100) }.envelope()))
  synth.obey(still_tone(Tone.of(harmonics(square(), 0))))
  synth.obey_all([:press(0), :press(127), :release(0), :release(127)])

  // The longest release is just over three seconds.
  var block = List.filled(nearest(synth.sample_rate * 3.2), F32(0.0))
  synth.fill(edit block)
  expect synth.voices.is_empty() and block.all(sample => sample.abs() < 1.0)
}

test "turning the wave upside down doesn't click" {
  var synth = playing(square(), 45)
  synth.obey(still_tone(Tone.of(harmonics(square(), 100))))
  var samples = synth.listen(48)
  synth.obey(still_tone(Tone.of(harmonics(Wave.of([:cobalt, :ruby]), 100))))
  samples.append(synth.listen(30))
  for i in 1..samples.size { expect (samples[i] - samples[i - 1]).abs() < 0.01 }
}

test "the briefest tap is heard, and then dies away" {
  var synth = playing(square(), a4)
  synth.obey(:release(a4))
  expect synth.listen(50).any(sample => sample > 0.15)
  _ = synth.listen(320)
  expect synth.voices.is_empty()
}

test "letting go of one key leaves the other sounding" {
  var synth = playing(square(), a4)
  synth.obey(:press(a4 + 12))
  synth.obey(:release(a4))
  _ = synth.listen(400)
  samples = synth.steady_sound()
  expect loudness_at(samples, 440) < 0.0001 and loudness_at(samples, 880) > 0.2
}

test "a key that's struck again as it fades sounds once, until it's let go" {
  var synth = playing(square(), a4)
  synth.obey(:release(a4))
  _ = synth.listen(100)
  synth.obey(:press(a4))
  for _ in 0..4 {
    expect loudness_at(synth.steady_sound(), 440).is_near(0.2 * 4.0 / pi, 0.0001)
  }

  synth.obey(:release(a4))
  _ = synth.listen(310)
  expect synth.listen(10).all(sample => sample == 0.0)
}

test "a chord is the sum of its notes, and only its loudest peaks are bent" {
  var chord = playing(square(), 48), sum = List.filled(rate / 10, F32(0.0))
  for note in [48, 55, 60, 64, 67, 72] {
    chord.obey(:press(note))
    var alone = playing(square(), note)
    for i, sample in alone.listen(100) { sum[i] += sample }
  }

  expect sum.any(sample => sample > 1.0) and sum.any(sample => sample < -1.0)
  for i, sample in chord.listen(100) {
    if sum[i].abs() <= 0.6 {
      expect sample == sum[i]
    } else {
      expect sample * sum[i] > 0.0 and 0.6 <= sample.abs() <= sum[i].abs()
    }
  }
}

test "an armful of keys never clips" {
  var synth = playing(square(), a4)
  for note in 40..80 { synth.obey(:press(note)) }
  expect synth.listen(200).all(sample => sample.abs() < 1.0)
}

test "a note swells and fades in the times that it's given" {
  var synth = playing(square(), a4)
  synth.obey(:envelope(Envelope { attack: 1.0, release: 3.0 }))
  full = 0.2 * 4.0 / pi
  _ = synth.listen(450)
  expect (loudness_at(synth.listen(100), 440) / full).is_near(0.5, 0.01)
  _ = synth.listen(500)
  synth.obey(:release(a4))

  // It falls to a thousandth in three seconds, and so to a tenth in one.
  _ = synth.listen(950)
  expect (loudness_at(synth.listen(100), 440) / full).is_near(0.1, 0.005)
}

test "the harmonics that a note is said to play are those that are heard" {
  (note, hertz) = each((57, 220), (69, 440), (93, 1760), (105, 3520))
  sample_rate = each(6_000, 16_000, 44_100, 48_000)
  all = harmonics(spike(), 0)
  var synth = Synth(F64(sample_rate))
  synth.obey_all([still_tone(Tone.of(all)), :press(note)])
  _ = synth.listen(30)
  samples = synth.listen(100)[..sample_rate / 10]
  played = played_by(note, all, F64(sample_rate))
  expect 2 * played.size * hertz <= sample_rate
  for number in 1..=sample_rate / 2 / hertz {
    expect (loudness_at(samples, number * hertz, sample_rate) > 0.0004) == (number <= played.size)
  }
}

fn lotus_tone(orbit: Orbit, body: Percent = 0) -> Tone {
  Tone.of(with_body(harmonics(Wave.traced(gallery.lotus.flower, orbit), 25), body))
}

fn timed(time: travel.Time, returns: Bool = false) -> Command {
  :travel(Travel { time, returns }.switched(true, gallery.lotus.orbit))
}

fn lotus_route(end: Orbit, start: Orbit = gallery.lotus.orbit, body: Percent = 0) -> Route {
  flower = gallery.lotus.flower
  Survey.of(Plan {
    repeats: 6,
    ground: flower.ground,
    rods: flower.rods(),
    start,
    end,
    melt: 25,
    body,
  }).route
}

// Its tone has faded in, and no key is down.
fn ready(commands: [Command]) -> Synth {
  var synth = Synth(F64(rate))
  synth.obey_all(commands)
  _ = synth.listen(20)
  synth
}

test "a note at a stop makes just the samples that a still orbit there does" {
  (start, end) =
    (Orbit { radius: 80 }, Orbit { x: each(0, 160), radius: 800, squeeze: each(0, 32) })
  body = each(0, 50)
  route = lotus_route(end, start: start, body: body)
  for stop in 0..=last_stop {
    var parked = ready([:route(route), timed(5, returns: true)])
    var still = ready([still_tone(lotus_tone(stop_between(start, end, stop), body: body))])
    parked.obey_all([:press(a4), :park(a4, stop)])
    still.obey(:press(a4))
    expect parked.listen(30) == still.listen(30)
  }
}

test "between two stops, a note fades evenly from one's wave to the other's" {
  route = lotus_route(Orbit { x: 160, radius: 300, squeeze: 32 })
  var synth = ready([:route(route), timed(16)])
  synth.obey(:press(a4))
  stills = route.tones.map(tone => {
    var still = ready([still_tone(tone)])
    still.obey(:press(a4))
    still.listen(200)
  })

  // There are 480 samples from one stop to the next.
  for i, sample in synth.listen(200) {
    (from, to) = (stills[min(i / 480, 16)][i], stills[min(i / 480 + 1, 16)][i])
    expect (sample - (from + (to - from) * F32(i % 480) / 480.0)).abs() < 1e-6
  }
}

// One harmonic of the wave that a note with four octaves of overtones has at a place.
fn harmonic_at(edit route: Route, place: Place, number: Int) -> Harmonic {
  route.prepare(place, 0, 4)
  harmonic_in(64, F64(number), i => route.height_at(place, F64(i) / 64.0, 4))
}

// Tilted by 15 or 45 degrees, Start's pitch is a plain sine, or just the opposite of one.
test "nowhere on a trip does Body weaken the key's pitch, or change another overtone" {
  start = Orbit { radius: 480, tilt: each(0, 15, 45) }
  end = Orbit { ..start, x: each(0, 160), squeeze: 32 }
  body = each(5, 50, 100)
  var bare = lotus_route(end, start: start), full = lotus_route(end, start: start, body: body)
  for place in 0..=last_stop * stop_length by stop_length / 8 {
    least = max(harmonic_at(edit bare, place, 1).strength(), F64(body) / 100.0)
    expect harmonic_at(edit full, place, 1).strength() >= least - 1e-9
    for number in [0, 2, 3, 6, 16] {
      was = harmonic_at(edit bare, place, number)
      expect (harmonic_at(edit full, place, number) - was).strength() < 1e-9
    }
  }
}

test "nor does it weaken the pitch on the way from a silent stop, or to one" {
  (start, end) = (Orbit { radius: 80 }, Orbit { radius: 976 })
  var bare = lotus_route(end, start: start), full = lotus_route(end, start: start, body: 50)
  expect full.tones[0].is_silent() and full.tones[last_stop].is_silent()
  for place in 0..=last_stop * stop_length by stop_length / 8 {
    expect harmonic_at(edit full, place, 1).strength()
      >= harmonic_at(edit bare, place, 1).strength() - 1e-9
  }
}

test "Body doesn't sound a note that's too high for the sample rate" {
  var synth = Synth(3_000.0)
  synth.obey_all([
    :route(lotus_route(Orbit { radius: 480, squeeze: 32 }, body: 100)),
    timed(100),
    :press(93),
  ])
  expect synth.listen(50).all(sample => sample == 0.0)
}

// Each stop is the first harmonic alone, turned a little further, so End is Start upside down.
fn turning_route() -> Route {
  Route {
    tones: List.filled_by(last_stop + 1, stop => {
      turn = pi * F64(stop) / 16.0
      Tone.unprepared([Harmonic { cosine: turn.cos(), sine: turn.sin() }])
    }),
  }
}

type Move = press | release | set_off | park(Stop) | time(travel.Time, Bool) | travel_off

fn Move.command(self, note: Note) -> Command {
  match self {
    :press => :press(note)
    :release => :release(note)
    :set_off => :set_off(note)
    :park(stop) => :park(note, stop)
    :time(time, returns) => timed(time, returns: returns)
    :travel_off => :travel(Travel {})
  }
}

test "however soon and often a note jumps, it never clicks" (moves: [(Move, u8); 8]) {
  var synth = ready([:route(turning_route()), timed(5)])
  synth.obey(:press(33))
  var samples = synth.listen(55)
  for (move, wait) in moves {
    synth.obey(move.command(33))
    samples.append(synth.listen(wait % 14))
  }

  // The wave itself moves by up to 0.0015 in a sample, and a jump from End to Start would be 0.4.
  for i in 1..samples.size { expect (samples[i] - samples[i - 1]).abs() < 0.003 }
}

test "whatever is done to other notes, a note is where it would be alone" (
  moves: [(Move, Bool, u8); 8],
) {
  var alone = ready([timed(5, returns: true)]), together = ready([timed(5, returns: true)])
  alone.obey(:press(a4))
  together.obey(:press(a4))
  for (move, is_mine, wait) in moves {
    note: Note = if is_mine { a4 } else { 70 + Int(wait) % 2 }
    together.obey(move.command(note))
    if is_mine or move is :time(_, _) | :travel_off { alone.obey(move.command(note)) }
    _ = (alone.listen(wait % 14), together.listen(wait % 14))
    expect together.voices.filter(voice => voice.note == a4) == alone.voices
  }
}

test "a note travels on while it fades, and starts over when it's struck again" {
  var synth = ready([:route(turning_route()), timed(16)])
  synth.obey_all([:press(a4), :release(a4)])
  _ = synth.listen(120)
  expect synth.voices[0].trip.nearest_stop() == 12 and synth.stops().is_empty()
  synth.obey(:press(a4))
  _ = synth.listen(30)
  expect synth.stops().get(a4) == 3
}

test "turning Travel off takes a note to Start, and it sets off when Travel is on again" {
  var synth = ready([timed(16)])
  synth.obey(:press(a4))
  for (command, stop) in [(timed(16), 5), (Command.travel(Travel {}), 0), (timed(8), 10)] {
    synth.obey(command)
    _ = synth.listen(50)
    expect synth.stops().get(a4) == stop
  }
}

// A table that hadn't been prepared would be a panic, which stops the sound for good.
test "whatever happens between blocks of any size, each table is ready when it's read" (
  moves: [(Move, Note, u16, Bool?); 12],
) {
  var synth = Synth(each(3_000.0, 48_000.0))
  synth.obey_all([:route(turning_route()), timed(5, returns: true), :press(33), :press(69)])
  for (move, note, samples, is_still) in moves {
    synth.obey(move.command(if note < 64 { 33 } else { note }))
    match is_still {
      some(true) => synth.obey(still_tone(turning_route().tones[0]))
      some(false) => synth.obey(:route(turning_route()))
      none => {}
    }

    var block = List.filled(samples % 700, F32(0.0))
    synth.fill(edit block)
    expect block.all(sample => sample.abs() < 1.0)
  }
}
