#!/usr/bin/env node
// Plays the built page in Chromium, and measures what reaches the loudspeaker. Page tests can't,
// since the audio thread doesn't run on their simulated clock.
import assert from "node:assert"
import { spawn } from "node:child_process"
import { once } from "node:events"
import { mkdtemp, readFile, rm } from "node:fs/promises"
import { createServer } from "node:http"
import { tmpdir } from "node:os"
import { extname, join } from "node:path"
import { setTimeout as sleep } from "node:timers/promises"

const types = { ".html": "text/html", ".js": "text/javascript", ".mjs": "text/javascript", ".wasm": "application/wasm" }

// A check can make some of the site's files fail to load.
let isMissing = url => false

// Or it can drop the connection. While this is a promise, requests hang.
let isOffline = false

const server = createServer(async (request, response) => {
  if (await isOffline) return request.socket.destroy()
  if (request.url === "/earlier") return response.writeHead(200, { "content-type": "text/html" }).end("Earlier")
  const file = join(process.env.SITE, request.url === "/" ? "index.html" : request.url)
  const body = isMissing(request.url) ? null : await readFile(file).catch(() => null)
  response.writeHead(body ? 200 : 404, { "content-type": types[extname(file)] ?? "text/plain" })
  response.end(body)
}).listen(0, "127.0.0.1")
await once(server, "listening")

const profile = await mkdtemp(join(tmpdir(), "glass-flower-"))
const flags = [
  "--headless",
  "--mute-audio",
  "--window-size=1280,900",
  "--remote-debugging-pipe",
  `--user-data-dir=${profile}`,
]
if (process.getuid() === 0) flags.push("--no-sandbox")
const chromium = spawn(process.env.CHROME_PATH || "chromium", flags, {
  stdio: ["ignore", "ignore", "ignore", "pipe", "pipe"],
  timeout: 400_000,
})
const exited = once(chromium, "exit").finally(() => server.close())

// The DevTools protocol is JSON, with a zero byte after each message.
const waiting = []
let unread = ""
chromium.stdio[4].on("data", chunk => {
  const messages = (unread + chunk).split("\0")
  unread = messages.pop()
  for (const { id, result } of messages.map(text => JSON.parse(text))) waiting[id]?.(result)
})

function call(method, params, sessionId) {
  return new Promise(resolve => {
    const id = waiting.push(resolve) - 1
    chromium.stdio[3].write(JSON.stringify({ id, method, params, sessionId }) + "\0")
  })
}

// This runs in the page, and copies whatever is connected to the loudspeaker. The synthesizer is the
// same on both sides, so their difference is the room's echo. The audio thread works that out, since
// two sides that were read one after the other might be out of step.
function eavesdrop() {
  const connect = AudioNode.prototype.connect
  let stereo, ears = []

  // Each look covers over half a second, so `peak` misses no sample.
  window.peak = 0
  const meter = analyser => setInterval(() => {
    const samples = new Float32Array(analyser.fftSize)
    analyser.getFloatTimeDomainData(samples)
    for (const sample of samples) window.peak = Math.max(window.peak, Math.abs(sample))
  }, 100)

  AudioNode.prototype.connect = function (target, ...rest) {
    if (target === this.context.destination) {
      if (!stereo) {
        window.audio = this.context
        stereo = new GainNode(audio, { channelCount: 2, channelCountMode: "explicit" })
        const sides = stereo.connect(new ChannelSplitterNode(audio))
        ears = [0, 1].map(() => sides.connect(new AnalyserNode(audio, { fftSize: 8192 }), 0))
        sides.connect(new GainNode(audio, { gain: -1 }), 1).connect(ears[1])
        for (const side of [0, 1]) meter(sides.connect(new AnalyserNode(audio, { fftSize: 32768 }), side))
      }
      connect.call(this, stereo)
    }
    return connect.call(this, target, ...rest)
  }
  window.listen = () => {
    const [left, difference] = [0, 1].map(ear => {
      const samples = new Float32Array(8192)
      ears[ear]?.getFloatTimeDomainData(samples)
      return [...samples]
    })
    return { rate: window.audio?.sampleRate, time: window.audio?.currentTime, left, difference }
  }
}

const { targetId } = await call("Target.createTarget", { url: "about:blank" })
const { sessionId } = await call("Target.attachToTarget", { targetId, flatten: true })
const page = (method, params) => call(method, params, sessionId)

async function evaluate(expression) {
  return (await page("Runtime.evaluate", { expression, returnByValue: true }))?.result.value
}

// `code` is a key's place, and `key` is what it's marked.
const strike = (type, code, key, modifiers = 0) => page("Input.dispatchKeyEvent", { type, code, key, modifiers })

const key = (type, letter) => strike(type, `Key${letter.toUpperCase()}`, letter)

const keyA4 = type => key(type, "h")

const loseFocus = () => evaluate(`window.dispatchEvent(new Event("blur"))`)

const slide = (label, value) => evaluate(`{
  const slider = document.querySelector('input[aria-label="${label}"]')
  slider.value = ${value}
  slider.dispatchEvent(new Event("input", { bubbles: true }))
}`)

// Returns the first value that's as it should be.
async function eventually(what, expression, holds) {
  for (const deadline = Date.now() + 20_000; Date.now() < deadline; await sleep(100)) {
    const value = await evaluate(expression)
    if (!holds(value)) continue
    console.log(`ok: ${what}`)
    return value
  }
  throw new Error(`never true: ${what}`)
}

const hear = (what, holds) => eventually(what, "listen()", holds)

async function openAfresh() {
  await evaluate(`document.body.replaceChildren(); localStorage.clear(); sessionStorage.clear()`)
  await page("Page.navigate", { url: `http://127.0.0.1:${server.address().port}/` })
  await eventually("the page loads", `!!document.querySelector(".piano")`, Boolean)
}

function loudnessAt({ rate, left }, hertz, samples = left) {
  let cosine = 0, sine = 0
  samples.forEach((sample, i) => {
    const faded = sample * Math.sin(Math.PI * i / samples.length) ** 2
    cosine += faded * Math.cos(2 * Math.PI * hertz * i / rate)
    sine += faded * Math.sin(2 * Math.PI * hertz * i / rate)
  })
  return 4 * Math.hypot(cosine, sine) / samples.length
}

const isA4 = sound =>
  loudnessAt(sound, 440) > 0.01 && [73.3, 220, 415, 466].every(hertz => loudnessAt(sound, hertz) < 0.001)
const isSilent = ({ left, difference }) => [...left, ...difference].every(sample => Math.abs(sample) < 1e-6)
const isAbout = (measured, expected) => Math.abs(measured / expected - 1) < 0.01

const echoOfA4 = sound => loudnessAt(sound, 440, sound.difference)

async function pitchAndSilence() {
  await keyA4("keyDown")
  await hear("A4 is 440 Hz on a centered circle", isA4)
  await slide("Size", 100)
  await hear("an orbit within one color is silent", isSilent)
  await slide("Squeeze", 70)
  await slide("Size", 480)
  await hear("A4 is 440 Hz on a squeezed orbit", isA4)
  await loseFocus()
  await hear("the note ends when the window loses the focus", isSilent)

  const { x, y, width } = await evaluate(`document.querySelector(".slice").getBoundingClientRect().toJSON()`)
  const middle = { button: "left", x: x + width / 2, y: y + width / 2 }
  await page("Input.dispatchMouseEvent", { type: "mousePressed", ...middle })
  await hear("holding the orbit sounds the last note", isA4)
  await loseFocus()
  await hear("that ends with the focus too", isSilent)
  await page("Input.dispatchMouseEvent", { type: "mouseReleased", ...middle })
}

// A button that's let go in another window may never be reported.
async function mouseLostOnTheKeys() {
  const { x, width, bottom } = await evaluate(`document.querySelector("[aria-label=A4]").getBoundingClientRect().toJSON()`)
  const onA4 = { button: "left", x: x + width / 2, y: bottom - 6 }
  await slide("Room", 0)
  await page("Input.dispatchMouseEvent", { type: "mousePressed", ...onA4 })
  await hear("the mouse plays a key", isA4)
  await loseFocus()
  await hear("its note ends with the focus", isSilent)
  await page("Input.dispatchMouseEvent", { type: "mouseMoved", x: onA4.x + width, y: onA4.y })
  await sleep(200)
  assert.equal(await evaluate(litKeys), 0)
  await page("Input.dispatchMouseEvent", { type: "mousePressed", ...onA4 })
  await hear("the mouse then plays only when it's pressed again", isA4)
  await page("Input.dispatchMouseEvent", { type: "mouseReleased", ...onA4 })
}

// Goes Back, lets go there, and comes Forward to the same page, which the browser has kept.
async function leaveAndReturn(letGo) {
  await evaluate(`window.isKept = true; history.back()`)
  await eventually("Back leaves the page", "location.pathname", path => path === "/earlier")
  await letGo()
  await evaluate(`history.forward()`)
  await eventually("Forward brings it back as it was", "window.isKept", Boolean)
}

async function openFromAnotherPage() {
  await page("Page.navigate", { url: `http://127.0.0.1:${server.address().port}/earlier` })
  await eventually("another page loads", "location.pathname", path => path === "/earlier")
  await openAfresh()
  await slide("Room", 0)
}

const litKeys = `document.querySelectorAll(".piano [aria-pressed=true]").length`

async function keyHeldThroughBack() {
  await openFromAnotherPage()
  await keyA4("keyDown")
  await hear("H plays A4", isA4)
  await leaveAndReturn(() => keyA4("keyUp"))
  assert.equal(await evaluate(litKeys), 0)
  await hear("the key that was let go on the other page isn't stuck", isSilent)
  await keyA4("keyDown")
  await hear("it plays again", isA4)
}

async function middleOf(selector) {
  const { x, y, width, height } = await evaluate(`document.querySelector("${selector}").getBoundingClientRect().toJSON()`)
  return { button: "left", x: x + width / 2, y: y + height / 2 }
}

const mouse = (type, point) => page("Input.dispatchMouseEvent", { type, ...point })
const touch = (type, ...points) =>
  page("Input.dispatchTouchEvent", { type, touchPoints: points.map(({ x, y }) => ({ x, y })) })

// The page is never told that any of these has been let go.
async function whateverIsHeldOnLeaving() {
  const orbit = `document.querySelector(".orbit").getAttribute("transform")`
  for (const leave of [loseFocus, () => leaveAndReturn(() => {})]) {
    for (const pointer of ["mouse", "finger"]) {
      for (const selector of ["[aria-label=F4]", ".slice"]) {
        await openFromAnotherPage()
        await tap("KeyB", "b")  // A finger that hasn't lifted isn't enough for a browser to allow sound.
        const point = await middleOf(selector)
        await (pointer === "mouse" ? mouse("mousePressed", point) : touch("touchStart", point))
        await hear(`a ${pointer} on ${selector} sounds`, sound => !isSilent(sound))
        if (selector !== ".slice") await keyA4("keyDown")
        await leave()
        await hear("it's let go", isSilent)

        const aside = { x: point.x + 100, y: point.y }
        await (pointer === "mouse" ? mouse("mouseMoved", aside) : touch("touchMove", aside))
        await sleep(100)
        assert.deepEqual(await evaluate(`[${litKeys}, ${orbit}]`), [0, "translate(0 0) rotate(0)"])
        await (pointer === "mouse" ? mouse("mouseReleased", point) : touch("touchCancel"))
      }
    }
  }
}

// At this size the orbit crosses Lotus's six pearl dots on cobalt. Each covers 17.9 degrees of its
// 60, which is 215 readings of 720, so the wave is a pulse whose harmonics are known.
async function lowNoteAndOvertones() {
  for (const [label, value] of [["Size", 154], ["Melt", 0], ["Room", 0]]) await slide(label, value)
  for (const letter of "zza") await key("keyDown", letter)
  const inPulse = number => Math.abs(Math.sin(Math.PI * number * 215 / 720)) * 8 / (3 * Math.PI * number)
  const gain = 0.2 * 0.8 ** 2  // One note, with Volume at 80.
  await hear("C2 is 65.4 Hz, with its overtones up to the 48th", sound =>
    [1, 2, 5, 18, 32, 35, 48].every(number => isAbout(loudnessAt(sound, number * 65.406), gain * inPulse(number))))
}

async function roomAndVolume() {
  await slide("Release", 0)
  await keyA4("keyDown")
  const { time: start } = await hear("the note begins", isA4)
  const echo = echoOfA4(await hear("the room echoes before its slider is moved", sound =>
    sound.time > start + 2.5 && echoOfA4(sound) > 0.001))

  await slide("Room", 90)
  await hear("Room at 90 has three times the echo of 30", sound => isAbout(echoOfA4(sound), 3 * echo))
  await slide("Room", 0)
  const dry = await hear("Room at 0 leaves the note, and no echo", sound => isA4(sound) && echoOfA4(sound) < 1e-6)
  await slide("Volume", 40)
  await hear("half the Volume is a quarter of the level", sound =>
    isAbout(loudnessAt(sound, 440), loudnessAt(dry, 440) / 4))
  await slide("Room", 90)
  await hear("Volume turns the echo down too", sound => isAbout(echoOfA4(sound), 3 * echo / 4))

  // A slow machine can only make the echo seem longer.
  const { time: release } = await evaluate("listen()")
  await keyA4("keyUp")
  const { time: end } = await hear("the echo dies away", isSilent)
  assert(end - release > 2, `the echo lasted only ${end - release} s`)
}

const open = code => evaluate(`location.hash = "${code}"`)

const says = (what, words) =>
  eventually(what, `document.querySelector(".pace").innerText`, text => text.startsWith(words))

// A headset may run at 16 kHz, where A6 has only four harmonics. Just off center, a flower of six
// is mostly its sixth, which A4 still has room for.
async function mostlyAtALowSampleRate() {
  await evaluate(`window.AudioContext = class extends AudioContext {
    constructor() { super({ sampleRate: 16_000 }) }
  }`)
  await open("6.0_10.0.560.0.0_0.0.0.0.0_6.-1.80.100.600.0")
  await keyA4("keyDown")
  await says("the line names A4's sixth harmonic", "A4 is 440.0 Hz, but mostly 2640.0 Hz:")
  await hear("that's what is heard", sound => loudnessAt(sound, 2640) > 10 * loudnessAt(sound, 440))
  await keyA4("keyUp")
  for (const letter of "xxh") await key("keyDown", letter)
  await says("it doesn't name A6's, which isn't played", "A6 is 1760.0 Hz:")
}

// Returns the highest sample so far, once the keys have been down for that long.
async function peakOfHolding(letters, seconds) {
  for (const letter of letters) await key("keyDown", letter)
  const { time: start } = await hear("the keys sound", sound => !isSilent(sound))
  await eventually("they're held", "audio.currentTime", time => time > start + seconds)
  return evaluate("peak")
}

async function bigChord() {
  for (const label of ["Room", "Volume"]) await slide(label, 100)
  const peak = await peakOfHolding("asdfghjk", 5)
  assert(0.8 < peak && peak <= 1, `eight notes peaked at ${peak}`)
}

// This is nearly a square wave from cobalt to ruby, which is the loudest that glass can be.
async function everyKeyOnTheLoudestGlass() {
  await open("6.0_0.0.600.0.0_0.0.0.100.100_6.-1.157.100.600.0")
  await slide("Volume", 100)
  for (const letter of "czz") await key("keyDown", letter)
  for (let octave = 2; octave <= 6; octave += 2) {
    const peak = await peakOfHolding("awsedftgyhujkolp", 1.5)
    assert(0.8 < peak && peak <= 1, `with the keys held up to octave ${octave}, the peak was ${peak}`)
    for (const letter of "xx") await key("keyDown", letter)
  }

  await key("keyDown", "c")
  await slide("Room", 0)
  await keyA4("keyDown")
  const inSquare = number => 0.2 * 4 / (Math.PI * number)
  await hear("afterward, one note has its whole loudness and its overtones", sound =>
    [1, 3, 5].every(number => isAbout(loudnessAt(sound, number * 1760), inSquare(number))))
}

async function orbitOnAnOutline() {
  await open("2.0_0.-500.200.0.0_0.25.0.0.0_6.-1.200.100.500.0")
  await says("an orbit on an off-center rod's outline is said to be silent", "The keys are silent")
  await keyA4("keyDown")
  await hear("A4 is held for a second", sound => sound.time > 1)
  assert.equal(await evaluate("peak"), 0)
  await slide("Squeeze", 20)
  await slide("Size", 220)
  await hear("it sounds once the orbit crosses the outline", sound => !isSilent(sound))
}

const click = words => evaluate(`[...document.querySelectorAll("button, label")]
  .find(control => control.innerText.trim() === "${words}").click()`)

// As one A4 sounds with Volume at 80.
const hasStrengths = (first, second) => sound =>
  isAbout(loudnessAt(sound, 440), 0.128 * first) && isAbout(loudnessAt(sound, 880), 0.128 * second)

const isAtLotusEnd = hasStrengths(0.301, 0.182)

async function travelByTheSound() {
  await slide("Room", 0)
  await keyA4("keyDown")
  await hear("A4 is still", hasStrengths(0.854, 0.207))

  // A hidden tab gets no frames.
  await evaluate(`window.missedFrames = []; window.realFrame = requestAnimationFrame
    window.requestAnimationFrame = draw => window.missedFrames.push(draw)`)
  const start = await evaluate("audio.currentTime")
  await click("Travel")
  const { time: end } = await hear("with no frames, it travels to End", isAtLotusEnd)
  assert(end - start > 1, `the trip took only ${end - start} s`)
  await evaluate(`window.requestAnimationFrame = realFrame; for (const draw of missedFrames) realFrame(draw)`)
  await eventually("it's then drawn there", `document.querySelector(".passing .track")?.getAttribute("ry")`, size => size === "240")
  await click("Travel")
  await hear("with Travel off, it's back at Start", hasStrengths(0.854, 0.207))
}

async function bodyStillAndTraveling() {
  for (const [label, value] of [["Room", 0], ["Squeeze", 2], ["Body", 50]]) await slide(label, value)
  await keyA4("keyDown")
  await hear("Body brings up a squeezed Lotus's pitch, and nothing else", sound =>
    isAbout(loudnessAt(sound, 440), 0.128 * 0.5) && isAbout(loudnessAt(sound, 1320), 0.128 * 0.83))
  await slide("Squeeze", 0)
  for (const words of ["Travel", "End"]) await click(words)
  await slide("Size", 800)
  const hasPitch = strength => sound => isAbout(loudnessAt(sound, 440), 0.128 * strength)
  await eventually("the note reaches End", `document.querySelector(".passing .track")?.getAttribute("ry")`, size => size === "800")
  await hear("End has Body too", hasPitch(0.5))
  await slide("Body", 0)
  await hear("without Body, it has its own pitch", hasPitch(0.176))
}

// Daisy off center is the slowest in the gallery. A busy machine can only make it seem slower, so
// the best try counts.
async function changeReachesANote() {
  for (const words of ["Daisy", "Travel", "End"]) await click(words)
  for (const [label, value] of [["Room", 0], ["Time", 5]]) await slide(label, value)
  await evaluate(`document.querySelector(".surface").focus()`)
  await strike("keyDown", "ArrowRight", "ArrowRight")
  await keyA4("keyDown")
  let delay = Infinity
  for (let tries = 0; tries < 20 && delay >= 0.1; tries++) {
    await slide("Size", 400)
    await hear("the note sounds at End", ({ left }) => left[0] !== 0 && left.at(-1) !== 0)
    const start = await evaluate("audio.currentTime")
    await slide("Size", 20)
    const { left, time, rate } = await hear("End is moved into one color", sound => sound.left.at(-1) === 0)
    delay = time - (left.length - left.findLastIndex(sample => sample !== 0)) / rate - start
  }
  assert(delay < 0.1, `the change took ${delay} s`)
}

// It has 40 thin rods and 12 repeats, and both ends are off center.
async function everyKeyOnTheHeaviestTrip() {
  const rods = Array.from({ length: 40 }, (_, i) => `${1 + i % 6}.${(i + 3) % 7}.15.400.${440 + 8 * i}.${1777 * i % 7200}`)
  await open(`12.0_150.0.600.0.0_0.25.10.35.30_${rods.join("_")}`)
  await says("the heavy flower opens", "C4 is 261.6 Hz")
  for (const words of ["Travel", "Return"]) await click(words)
  await slide("Time", 5)
  for (const letter of "czz") await key("keyDown", letter)
  for (const letter of "awsedftgyhujkolpxx".repeat(3)) await key("keyDown", letter)
  await hear("48 notes go back and forth", sound => sound.left.every(sample => sample !== 0))
  for (const body of [0, 100]) {
    await slide("Body", body)
    for (let size = 500; size < 700; size += 10) {
      await slide("Size", size)
      const { left } = await evaluate("listen()")
      assert(!left.some((sample, i) => sample === 0 && left[i + 1] === 0), "the sound had a gap")
    }
  }
  assert(await evaluate("peak") <= 1)
}

async function travelWithoutItsWorker() {
  isMissing = url => url.includes("worker") || url.endsWith(".wasm")
  await slide("Room", 0)
  await click("Travel")
  await keyA4("keyDown")
  await hear("a note travels even if the worker can't be loaded", isAtLotusEnd)
  isMissing = url => false
}

const warning = `document.querySelector(".play-bar [role=alert]")?.innerText ?? ""`

const warns = (what, message) => eventually(what, warning, text => text === message)

async function withoutWebAudio() {
  await evaluate(`delete window.AudioContext`)
  assert.equal(await evaluate(warning), "")
  await keyA4("keyDown")
  await warns("with no Web Audio, the page advises another browser",
    "This browser couldn't start the sound. Try another browser.")
}

// A page that isn't served by https has no audio thread.
async function withoutAudioThread() {
  await evaluate(`delete BaseAudioContext.prototype.audioWorklet`)
  await keyA4("keyDown")
  await warns("with no audio thread, the page advises https",
    "This browser couldn't start the sound. Check that the page's address begins with https.")
}

const connectionWarning = "The sound hasn't loaded. Check your connection, and play a key to try again."

const hasA4Alone = sound => isAbout(loudnessAt(sound, 440), 0.128 * 0.854) && loudnessAt(sound, 261.6) < 0.001

async function offlineForTheFirstNote() {
  await slide("Room", 0)
  await evaluate(`document.querySelector("[aria-label=Room]").dispatchEvent(new Event("change", { bubbles: true }))`)
  isOffline = true
  await tap("KeyA", "a")
  await warns("with no connection, the page says so", connectionWarning)
  isOffline = false
  await keyA4("keyDown")
  await hear("the next note sounds once the connection is back", hasA4Alone)
  await warns("the warning goes", "")
  await keyA4("keyUp")
  await hear("it fades to silence", isSilent)
  await tap("KeyZ", "z", ctrl)
  await eventually("Undo still works", `document.querySelector("[aria-label=Room]").value`, room => room === "30")
}

// The notes come from taps, Hold, the tune and a drag.
async function playAndLetGo() {
  for (const letter of "adghcadcv") await tap(`Key${letter.toUpperCase()}`, letter)
  await sleep(500)
  await tap("KeyV", "v")
  for (const type of ["mousePressed", "mouseReleased"]) await mouse(type, await middleOf(".slice"))
}

// Requests may fail at once. Or they may hang until after the next strike, and then arrive or fail.
async function howeverTheConnectionDrops() {
  for (const outcome of ["fails", "hangs and arrives", "hangs and fails"]) {
    await openAfresh()
    const hang = Promise.withResolvers()
    isOffline = outcome === "fails" || hang.promise
    await slide("Size", 240)
    await key("keyDown", "s")
    await warns(`the connection ${outcome}, and the page says so`, connectionWarning)
    await key("keyUp", "s")
    await playAndLetGo()
    for (const [label, value] of [["Size", 480], ["Room", 0]]) await slide(label, value)
    await sleep(300)
    assert.equal(await evaluate(warning), connectionWarning)

    isOffline = false
    await keyA4("keyDown")
    hang.resolve(outcome === "hangs and fails")
    const { left } = await hear("the next note has the latest sound", hasA4Alone)
    await warns("the warning goes", "")
    await keyA4("keyUp")
    await hear("nothing sticks", isSilent)
    assert(await evaluate("peak") < 1.02 * Math.max(...left.map(Math.abs)), "a note sounded late")
  }
}

async function tapOnceTheConnectionIsBack() {
  isOffline = true
  await tap("KeyA", "a")
  await warns("the first tap finds no connection", connectionWarning)
  isOffline = false
  await tap("KeyH", "h")
  await eventually("even a short tap is then heard", "peak", peak => peak > 0.05)
}

// During a call, a phone suspends the sound and refuses to resume it. It comes back afterward.
async function interruptedByACall() {
  await keyA4("keyDown")
  await hear("a note sounds before a call", isA4)
  assert.equal(await evaluate(warning), "")
  await evaluate(`audio.suspend(); audio.resume = () => Promise.reject(new DOMException("", "InvalidStateError"))`)
  await eventually("the call begins", "audio.state", state => state === "suspended")
  await key("keyDown", "a")
  await warns("during it, the page says that the sound is paused",
    "This browser has paused the sound, as it does during a call. Play a key to try again.")
  await key("keyUp", "a")
  await keyA4("keyUp")
  await evaluate(`delete audio.resume; audio.resume()`)
  await hear("the keys that were let go during it aren't stuck", isSilent)
  await keyA4("keyDown")
  await hear("the next key sounds", isA4)
  await warns("the message goes", "")
}

const fillStorage = () => evaluate(`for (let size = 1 << 22; size >= 1; ) {
  try { localStorage.setItem("filler", (localStorage.filler ?? "") + "x".repeat(size)) } catch { size >>= 1 }
}`)

const hasRepeats = (what, repeats) =>
  eventually(what, `document.querySelector("[aria-label=Repeats]").value`, value => value === `${repeats}`)

// The room that one flower leaves is just enough for the next, whichever way it's discarded.
async function fullStorage() {
  for (const isOnSlice of [false, true]) {
    await openAfresh()
    await slide("Repeats", 3)
    await click("Keep")
    await fillStorage()
    if (isOnSlice) await click("Discard")
    await slide("Repeats", 5)
    if (!isOnSlice) {
      await click("Daisy")
      await eventually("a full browser refuses Daisy", `document.querySelector(".toasts").innerText`, text => text.includes("bin"))
      await evaluate(`document.querySelector("[aria-label='Discard No. 1']").click()`)
    }
    await hasRepeats("my flower stays on the slice", 5)
    await click("Daisy")
    await hasRepeats("Daisy opens once there's room", 12)
    await evaluate(`document.body.replaceChildren(); location.reload()`)
    await eventually("one flower is kept", `document.querySelectorAll(".shelf button").length`, count => count === 7)
    await evaluate(`document.querySelector(".shelf button:last-of-type").click()`)
    await hasRepeats("it's mine", 5)
  }
}

// Page tests have only an English keyboard.
const [ctrl, shift] = [2, 8]

async function tap(...which) {
  for (const type of ["keyDown", "keyUp"]) await strike(type, ...which)
}

const controls = `[
  document.querySelector(".octave").innerText.trim(),
  document.querySelector(".hold input").checked ? "Hold" : "no Hold",
  document.querySelector(".tune").innerText.trim(),
  "Melt " + document.querySelector("[aria-label=Melt]").value,
].join(", ")`

const shows = (what, { octave = 4, hold = "no Hold", tune = "Play a tune", melt = 25 }) =>
  eventually(what, controls, text => text === `Octave ${octave}, ${hold}, ${tune}, Melt ${melt}`)

async function germanAndFrenchKeyboards() {
  await slide("Melt", 9)
  await tap("KeyY", "z")
  await says("the German Z plays G♯4", "G♯4 is")
  await tap("KeyZ", "y")
  await shows("the German Y goes down an octave", { octave: 3, melt: 9 })
  await tap("KeyY", "z", ctrl)
  await shows("Ctrl and the German Z undo", { octave: 3 })
  await tap("KeyY", "Z", ctrl | shift)
  await shows("with Shift, they redo", { octave: 3, melt: 9 })
  await tap("KeyZ", "y", ctrl)
  await tap("KeyZ", "w")
  await shows("the French W goes down an octave", { octave: 2, melt: 9 })
}

// Whatever they're marked, the four keys do the same, and no other key does it for its letter.
async function anyOtherKeyboard() {
  for (const mark of ["q", "z", "x", "c", "v", "Z", ";", "я", "Dead"]) {
    for (const code of ["KeyZ", "KeyC", "KeyV"]) await tap(code, mark)
    await shows(`keys marked ${mark} go by place`, { octave: 3, hold: "Hold", tune: "Stop the tune" })
    for (const code of ["KeyX", "KeyC", "KeyV", "KeyB", "Slash", "Period", "KeyI"]) await tap(code, mark)
    await shows("and back again", {})
  }
}

const checks = [
  pitchAndSilence,
  mouseLostOnTheKeys,
  keyHeldThroughBack,
  whateverIsHeldOnLeaving,
  lowNoteAndOvertones,
  roomAndVolume,
  mostlyAtALowSampleRate,
  bigChord,
  everyKeyOnTheLoudestGlass,
  orbitOnAnOutline,
  travelByTheSound,
  bodyStillAndTraveling,
  changeReachesANote,
  everyKeyOnTheHeaviestTrip,
  travelWithoutItsWorker,
  withoutWebAudio,
  withoutAudioThread,
  offlineForTheFirstNote,
  howeverTheConnectionDrops,
  tapOnceTheConnectionIsBack,
  interruptedByACall,
  fullStorage,
  germanAndFrenchKeyboards,
  anyOtherKeyboard,
]

try {
  await page("Page.enable")
  await page("Page.addScriptToEvaluateOnNewDocument", { source: `(${eavesdrop})()` })
  for (const check of checks) {
    await openAfresh()
    await check()
  }
} finally {
  call("Browser.close")
  await exited
  await rm(profile, { recursive: true, force: true, maxRetries: 10 })
}
