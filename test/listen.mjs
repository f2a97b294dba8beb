#!/usr/bin/env node
// Plays the built page in Chromium, and measures what reaches the loudspeaker. Page tests can't,
// since the audio thread doesn't run on their simulated clock.
import assert from "node:assert"
import { setTimeout as sleep } from "node:timers/promises"
import {
  boxOf, click, ctrl, evaluate, eventually, hasStrength, hear, isA4, isAbout, isSilent, key, keyA4, litKeys,
  loseFocus, loudnessAt, middleOf, mouse, network, run, shift, slide, strike, tap, warning, warns,
} from "./support/chromium.mjs"

const echoOfA4 = sound => loudnessAt(sound, 440, sound.difference)

async function pitchAndSilence() {
  await keyA4("keyDown")
  await hear("A4 is 440 Hz on a centered circle", isA4)
  await slide("Size", 100)
  await hear("an orbit within one color is silent", isSilent)
  await slide("Squeeze", 70)
  await slide("Size", 480)
  await hear("A4 is 440 Hz on a squeezed orbit", isA4)
  await loseFocus()
  await hear("the note ends when the window loses the focus", isSilent)

  const middle = await middleOf(".slice")
  await mouse("mousePressed", middle)
  await hear("holding the orbit sounds the last note", isA4)
  await loseFocus()
  await hear("that ends with the focus too", isSilent)
  await mouse("mouseReleased", middle)
}

// A button that's let go in another window may never be reported.
async function mouseLostOnTheKeys() {
  const { x, width, bottom } = await boxOf("[aria-label=A4]")
  const onA4 = { x: x + width / 2, y: bottom - 6 }
  await slide("Room", 0)
  await mouse("mousePressed", onA4)
  await hear("the mouse plays a key", isA4)
  await loseFocus()
  await hear("its note ends with the focus", isSilent)
  await mouse("mouseMoved", { x: onA4.x + width, y: onA4.y })
  await sleep(200)
  assert.equal(await evaluate(litKeys), 0)
  await mouse("mousePressed", onA4)
  await hear("the mouse then plays only when it's pressed again", isA4)
  await mouse("mouseReleased", onA4)
}

// At this size the orbit crosses Lotus's six pearl dots on cobalt. Each covers 17.9 degrees of its
// 60, which is 215 readings of 720, so the wave is a pulse whose harmonics are known.
async function lowNoteAndOvertones() {
  for (const [label, value] of [["Size", 154], ["Melt", 0], ["Room", 0]]) await slide(label, value)
  for (const letter of "zza") await key("keyDown", letter)
  const inPulse = number => Math.abs(Math.sin(Math.PI * number * 215 / 720)) * 8 / (3 * Math.PI * number)
  await hear("C2 is 65.4 Hz, with its overtones up to the 48th", sound =>
    [1, 2, 5, 18, 32, 35, 48].every(number => hasStrength(sound, number * 65.406, inPulse(number))))
}

async function roomAndVolume() {
  await slide("Release", 0)
  await keyA4("keyDown")
  const { time: start } = await hear("the note begins", isA4)
  const echo = echoOfA4(await hear("the room echoes before its slider is moved", sound =>
    sound.time > start + 2.5 && echoOfA4(sound) > 0.001))

  await slide("Room", 90)
  await hear("Room at 90 has three times the echo of 30", sound => isAbout(echoOfA4(sound), 3 * echo))
  await slide("Room", 0)
  const dry = await hear("Room at 0 leaves the note, and no echo", sound => isA4(sound) && echoOfA4(sound) < 1e-6)
  await slide("Volume", 40)
  await hear("half the Volume is a quarter of the level", sound =>
    isAbout(loudnessAt(sound, 440), loudnessAt(dry, 440) / 4))
  await slide("Room", 90)
  await hear("Volume turns the echo down too", sound => isAbout(echoOfA4(sound), 3 * echo / 4))

  // A slow machine can only make the echo seem longer.
  const { time: release } = await evaluate("listen()")
  await keyA4("keyUp")
  const { time: end } = await hear("the echo dies away", isSilent)
  assert(end - release > 2, `the echo lasted only ${end - release} s`)
}

const open = code => evaluate(`location.hash = "${code}"`)

const says = (what, words) =>
  eventually(what, `document.querySelector(".pace").innerText`, text => text.startsWith(words))

// A headset may run at 16 kHz, where A6 has only four harmonics. Just off center, a flower of six
// is mostly its sixth, which A4 still has room for.
async function mostlyAtALowSampleRate() {
  await evaluate(`window.AudioContext = class extends AudioContext {
    constructor() { super({ sampleRate: 16_000 }) }
  }`)
  await open("6.0_10.0.560.0.0_0.0.0.0.0_6.-1.80.100.600.0")
  await keyA4("keyDown")
  await says("the line names A4's sixth harmonic", "A4 is 440.0 Hz, but mostly 2640.0 Hz:")
  await hear("that's what is heard", sound => loudnessAt(sound, 2640) > 10 * loudnessAt(sound, 440))
  await keyA4("keyUp")
  for (const letter of "xxh") await key("keyDown", letter)
  await says("it doesn't name A6's, which isn't played", "A6 is 1760.0 Hz:")
}

// Returns the highest sample so far, once the keys have been down for that long.
async function peakOfHolding(letters, seconds) {
  for (const letter of letters) await key("keyDown", letter)
  const { time: start } = await hear("the keys sound", sound => !isSilent(sound))
  await eventually("they're held", "audio.currentTime", time => time > start + seconds)
  return evaluate("peak")
}

async function bigChord() {
  for (const label of ["Room", "Volume"]) await slide(label, 100)
  const peak = await peakOfHolding("asdfghjk", 5)
  assert(0.8 < peak && peak <= 1, `eight notes peaked at ${peak}`)
}

// This is nearly a square wave from cobalt to ruby, which is the loudest that glass can be.
async function everyKeyOnTheLoudestGlass() {
  await open("6.0_0.0.600.0.0_0.0.0.100.100_6.-1.157.100.600.0")
  await slide("Volume", 100)
  for (const letter of "czz") await key("keyDown", letter)
  for (let octave = 2; octave <= 6; octave += 2) {
    const peak = await peakOfHolding("awsedftgyhujkolp", 1.5)
    assert(0.8 < peak && peak <= 1, `with the keys held up to octave ${octave}, the peak was ${peak}`)
    for (const letter of "xx") await key("keyDown", letter)
  }

  await key("keyDown", "c")
  await slide("Room", 0)
  await keyA4("keyDown")
  const inSquare = number => 0.2 * 4 / (Math.PI * number)
  await hear("afterward, one note has its whole loudness and its overtones", sound =>
    [1, 3, 5].every(number => isAbout(loudnessAt(sound, number * 1760), inSquare(number))))
}

async function orbitOnAnOutline() {
  await open("2.0_0.-500.200.0.0_0.25.0.0.0_6.-1.200.100.500.0")
  await says("an orbit on an off-center rod's outline is said to be silent", "The keys are silent")
  await keyA4("keyDown")
  await hear("A4 is held for a second", sound => sound.time > 1)
  assert.equal(await evaluate("peak"), 0)
  await slide("Squeeze", 20)
  await slide("Size", 220)
  await hear("it sounds once the orbit crosses the outline", sound => !isSilent(sound))
}

// Those of A4's own pitch and its first overtone.
const hasStrengths = (first, second) => sound => hasStrength(sound, 440, first) && hasStrength(sound, 880, second)

const isAtLotusEnd = hasStrengths(0.301, 0.182)

async function travelByTheSound() {
  await slide("Room", 0)
  await keyA4("keyDown")
  await hear("A4 is still", hasStrengths(0.854, 0.207))

  // A hidden tab gets no frames.
  await evaluate(`window.missedFrames = []; window.realFrame = requestAnimationFrame
    window.requestAnimationFrame = draw => window.missedFrames.push(draw)`)
  const start = await evaluate("audio.currentTime")
  await click("Travel")
  const { time: end } = await hear("with no frames, it travels to End", isAtLotusEnd)
  assert(end - start > 1, `the trip took only ${end - start} s`)
  await evaluate(`window.requestAnimationFrame = realFrame; for (const draw of missedFrames) realFrame(draw)`)
  await eventually("it's then drawn there", `document.querySelector(".passing .track")?.getAttribute("ry")`, size => size === "240")
  await click("Travel")
  await hear("with Travel off, it's back at Start", hasStrengths(0.854, 0.207))
}

async function bodyStillAndTraveling() {
  for (const [label, value] of [["Room", 0], ["Squeeze", 2], ["Body", 50]]) await slide(label, value)
  await keyA4("keyDown")
  await hear("Body brings up a squeezed Lotus's pitch, and nothing else", sound =>
    hasStrength(sound, 440, 0.5) && hasStrength(sound, 1320, 0.83))
  await slide("Squeeze", 0)
  for (const words of ["Travel", "End"]) await click(words)
  await slide("Size", 800)
  const hasPitch = strength => sound => hasStrength(sound, 440, strength)
  await eventually("the note reaches End", `document.querySelector(".passing .track")?.getAttribute("ry")`, size => size === "800")
  await hear("End has Body too", hasPitch(0.5))
  await slide("Body", 0)
  await hear("without Body, it has its own pitch", hasPitch(0.176))
}

// Daisy off center is the slowest in the gallery. A busy machine can only make it seem slower, so
// the best try counts.
async function changeReachesANote() {
  for (const words of ["Daisy", "Travel", "End"]) await click(words)
  for (const [label, value] of [["Room", 0], ["Time", 5]]) await slide(label, value)
  await evaluate(`document.querySelector(".surface").focus()`)
  await strike("keyDown", "ArrowRight", "ArrowRight")
  await keyA4("keyDown")
  let delay = Infinity
  for (let tries = 0; tries < 20 && delay >= 0.1; tries++) {
    await slide("Size", 400)
    await hear("the note sounds at End", ({ left }) => left[0] !== 0 && left.at(-1) !== 0)
    const start = await evaluate("audio.currentTime")
    await slide("Size", 20)
    const { left, time, rate } = await hear("End is moved into one color", sound => sound.left.at(-1) === 0)
    delay = time - (left.length - left.findLastIndex(sample => sample !== 0)) / rate - start
  }
  assert(delay < 0.1, `the change took ${delay} s`)
}

// It has 40 thin rods and 12 repeats, and both ends are off center.
async function everyKeyOnTheHeaviestTrip() {
  const rods = Array.from({ length: 40 }, (_, i) => `${1 + i % 6}.${(i + 3) % 7}.15.400.${440 + 8 * i}.${1777 * i % 7200}`)
  await open(`12.0_150.0.600.0.0_0.25.10.35.30_${rods.join("_")}`)
  await says("the heavy flower opens", "C4 is 261.6 Hz")
  for (const words of ["Travel", "Return"]) await click(words)
  await slide("Time", 5)
  for (const letter of "czz") await key("keyDown", letter)
  for (const letter of "awsedftgyhujkolpxx".repeat(3)) await key("keyDown", letter)
  await hear("48 notes go back and forth", sound => sound.left.every(sample => sample !== 0))
  for (const body of [0, 100]) {
    await slide("Body", body)
    for (let size = 500; size < 700; size += 10) {
      await slide("Size", size)
      const { left } = await evaluate("listen()")
      assert(!left.some((sample, i) => sample === 0 && left[i + 1] === 0), "the sound had a gap")
    }
  }
  assert(await evaluate("peak") <= 1)
}

async function travelWithoutItsWorker() {
  network.isMissing = url => url.includes("worker") || url.endsWith(".wasm")
  await slide("Room", 0)
  await click("Travel")
  await keyA4("keyDown")
  await hear("a note travels even if the worker can't be loaded", isAtLotusEnd)
  network.isMissing = url => false
}

async function withoutWebAudio() {
  await evaluate(`delete window.AudioContext`)
  assert.equal(await evaluate(warning), "")
  await keyA4("keyDown")
  await warns("with no Web Audio, the page advises another browser",
    "This browser couldn't start the sound. Try another browser.")
}

// A page that isn't served by https has no audio thread.
async function withoutAudioThread() {
  await evaluate(`delete BaseAudioContext.prototype.audioWorklet`)
  await keyA4("keyDown")
  await warns("with no audio thread, the page advises https",
    "This browser couldn't start the sound. Check that the page's address begins with https.")
}

// During a call, a phone suspends the sound and refuses to resume it. It comes back afterward.
async function interruptedByACall() {
  await keyA4("keyDown")
  await hear("a note sounds before a call", isA4)
  assert.equal(await evaluate(warning), "")
  await evaluate(`audio.suspend(); audio.resume = () => Promise.reject(new DOMException("", "InvalidStateError"))`)
  await eventually("the call begins", "audio.state", state => state === "suspended")
  await key("keyDown", "a")
  await warns("during it, the page says that the sound is paused",
    "This browser has paused the sound, as it does during a call. Play a key to try again.")
  await key("keyUp", "a")
  await keyA4("keyUp")
  await evaluate(`delete audio.resume; audio.resume()`)
  await hear("the keys that were let go during it aren't stuck", isSilent)
  await keyA4("keyDown")
  await hear("the next key sounds", isA4)
  await warns("the message goes", "")
}

// Page tests have only an English keyboard.
const controls = `[
  document.querySelector(".octave").innerText.trim(),
  document.querySelector(".hold input").checked ? "Hold" : "no Hold",
  document.querySelector(".tune").innerText.trim(),
  "Melt " + document.querySelector("[aria-label=Melt]").value,
].join(", ")`

const shows = (what, { octave = 4, hold = "no Hold", tune = "Play a tune", melt = 25 }) =>
  eventually(what, controls, text => text === `Octave ${octave}, ${hold}, ${tune}, Melt ${melt}`)

async function germanAndFrenchKeyboards() {
  await slide("Melt", 9)
  await tap("KeyY", "z")
  await says("the German Z plays G♯4", "G♯4 is")
  await tap("KeyZ", "y")
  await shows("the German Y goes down an octave", { octave: 3, melt: 9 })
  await tap("KeyY", "z", ctrl)
  await shows("Ctrl and the German Z undo", { octave: 3 })
  await tap("KeyY", "Z", ctrl | shift)
  await shows("with Shift, they redo", { octave: 3, melt: 9 })
  await tap("KeyZ", "y", ctrl)
  await tap("KeyZ", "w")
  await shows("the French W goes down an octave", { octave: 2, melt: 9 })
}

// Whatever they're marked, the four keys do the same, and no other key does it for its letter.
async function anyOtherKeyboard() {
  for (const mark of ["q", "z", "x", "c", "v", "Z", ";", "я", "Dead"]) {
    for (const code of ["KeyZ", "KeyC", "KeyV"]) await tap(code, mark)
    await shows(`keys marked ${mark} go by place`, { octave: 3, hold: "Hold", tune: "Stop the tune" })
    for (const code of ["KeyX", "KeyC", "KeyV", "KeyB", "Slash", "Period", "KeyI"]) await tap(code, mark)
    await shows("and back again", {})
  }
}

await run([
  pitchAndSilence,
  mouseLostOnTheKeys,
  lowNoteAndOvertones,
  roomAndVolume,
  mostlyAtALowSampleRate,
  bigChord,
  everyKeyOnTheLoudestGlass,
  orbitOnAnOutline,
  travelByTheSound,
  bodyStillAndTraveling,
  changeReachesANote,
  everyKeyOnTheHeaviestTrip,
  travelWithoutItsWorker,
  withoutWebAudio,
  withoutAudioThread,
  interruptedByACall,
  germanAndFrenchKeyboards,
  anyOtherKeyboard,
])
