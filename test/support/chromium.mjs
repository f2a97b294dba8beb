// Opens the built page in Chromium for the scripts in test/, and measures what reaches the loudspeaker.
import { spawn } from "node:child_process"
import { once } from "node:events"
import { mkdtemp, readFile, rm } from "node:fs/promises"
import { createServer } from "node:http"
import { tmpdir } from "node:os"
import { extname, join } from "node:path"
import { setTimeout as sleep } from "node:timers/promises"

const types = { ".html": "text/html", ".js": "text/javascript", ".mjs": "text/javascript", ".wasm": "application/wasm" }

// A check can make some of the site's files fail to load, or drop the connection. While `isOffline`
// is a promise, requests hang.
export const network = { isMissing: url => false, isOffline: false }

const server = createServer(async (request, response) => {
  if (await network.isOffline) return request.socket.destroy()
  if (request.url === "/earlier") return response.writeHead(200, { "content-type": "text/html" }).end("Earlier")
  const file = join(process.env.SITE, request.url === "/" ? "index.html" : request.url)
  const body = network.isMissing(request.url) ? null : await readFile(file).catch(() => null)
  response.writeHead(body ? 200 : 404, { "content-type": types[extname(file)] ?? "text/plain" })
  response.end(body)
}).listen(0, "127.0.0.1")
await once(server, "listening")
export const origin = `http://127.0.0.1:${server.address().port}`

const profile = await mkdtemp(join(tmpdir(), "glass-flower-"))
const flags = [
  "--headless",
  "--mute-audio",
  "--window-size=1280,900",
  "--remote-debugging-pipe",
  `--user-data-dir=${profile}`,
]
if (process.getuid() === 0) flags.push("--no-sandbox")
const chromium = spawn(process.env.CHROME_PATH || "chromium", flags, {
  stdio: ["ignore", "ignore", "ignore", "pipe", "pipe"],
  timeout: 400_000,
})
const exited = once(chromium, "exit").finally(() => server.close())

// The DevTools protocol is JSON, with a zero byte after each message.
const waiting = []
let unread = ""
chromium.stdio[4].on("data", chunk => {
  const messages = (unread + chunk).split("\0")
  unread = messages.pop()
  for (const { id, result } of messages.map(text => JSON.parse(text))) waiting[id]?.(result)
})

function call(method, params, sessionId) {
  return new Promise(resolve => {
    const id = waiting.push(resolve) - 1
    chromium.stdio[3].write(JSON.stringify({ id, method, params, sessionId }) + "\0")
  })
}

// This runs in the page, and copies whatever is connected to the loudspeaker. The synthesizer is the
// same on both sides, so their difference is the room's echo. The audio thread works that out, since
// two sides that were read one after the other might be out of step.
function eavesdrop() {
  const connect = AudioNode.prototype.connect
  let stereo, ears = []

  // Each look covers over half a second, so `peak` misses no sample.
  window.peak = 0
  const meter = analyser => setInterval(() => {
    const samples = new Float32Array(analyser.fftSize)
    analyser.getFloatTimeDomainData(samples)
    for (const sample of samples) window.peak = Math.max(window.peak, Math.abs(sample))
  }, 100)

  AudioNode.prototype.connect = function (target, ...rest) {
    if (target === this.context.destination) {
      if (!stereo) {
        window.audio = this.context
        stereo = new GainNode(audio, { channelCount: 2, channelCountMode: "explicit" })
        const sides = stereo.connect(new ChannelSplitterNode(audio))
        ears = [0, 1].map(() => sides.connect(new AnalyserNode(audio, { fftSize: 8192 }), 0))
        sides.connect(new GainNode(audio, { gain: -1 }), 1).connect(ears[1])
        for (const side of [0, 1]) meter(sides.connect(new AnalyserNode(audio, { fftSize: 32768 }), side))
      }
      connect.call(this, stereo)
    }
    return connect.call(this, target, ...rest)
  }
  window.listen = () => {
    const [left, difference] = [0, 1].map(ear => {
      const samples = new Float32Array(8192)
      ears[ear]?.getFloatTimeDomainData(samples)
      return [...samples]
    })
    return { rate: window.audio?.sampleRate, time: window.audio?.currentTime, left, difference }
  }
}

const { targetId } = await call("Target.createTarget", { url: "about:blank" })
const { sessionId } = await call("Target.attachToTarget", { targetId, flatten: true })
export const page = (method, params) => call(method, params, sessionId)

export async function evaluate(expression) {
  return (await page("Runtime.evaluate", { expression, returnByValue: true }))?.result.value
}

// `code` is a key's place, and `key` is what it's marked.
export const strike = (type, code, key, modifiers = 0) => page("Input.dispatchKeyEvent", { type, code, key, modifiers })

export const key = (type, letter) => strike(type, `Key${letter.toUpperCase()}`, letter)

export const keyA4 = type => key(type, "h")

export const boxOf = selector => evaluate(`document.querySelector("${selector}").getBoundingClientRect().toJSON()`)

export async function middleOf(selector) {
  const { x, y, width, height } = await boxOf(selector)
  return { x: x + width / 2, y: y + height / 2 }
}

export const mouse = (type, point) =>
  page("Input.dispatchMouseEvent", { type, button: type === "mouseMoved" ? "none" : "left", ...point })

export const touch = (type, ...touchPoints) => page("Input.dispatchTouchEvent", { type, touchPoints })

export const loseFocus = () => evaluate(`window.dispatchEvent(new Event("blur"))`)

export const slide = (label, value) => evaluate(`{
  const slider = document.querySelector('input[aria-label="${label}"]')
  slider.value = ${value}
  slider.dispatchEvent(new Event("input", { bubbles: true }))
}`)

// Returns the first value that's as it should be.
export async function eventually(what, expression, holds) {
  for (const deadline = Date.now() + 20_000; Date.now() < deadline; await sleep(100)) {
    const value = await evaluate(expression)
    if (!holds(value)) continue
    console.log(`ok: ${what}`)
    return value
  }
  throw new Error(`never true: ${what}`)
}

export const hear = (what, holds) => eventually(what, "listen()", holds)

export async function openAfresh() {
  await evaluate(`document.body.replaceChildren(); localStorage.clear(); sessionStorage.clear()`)
  await page("Page.navigate", { url: `${origin}/` })
  await eventually("the page loads", `!!document.querySelector(".piano")`, Boolean)
}

export function loudnessAt({ rate, left }, hertz, samples = left) {
  let cosine = 0, sine = 0
  samples.forEach((sample, i) => {
    const faded = sample * Math.sin(Math.PI * i / samples.length) ** 2
    cosine += faded * Math.cos(2 * Math.PI * hertz * i / rate)
    sine += faded * Math.sin(2 * Math.PI * hertz * i / rate)
  })
  return 4 * Math.hypot(cosine, sine) / samples.length
}

export const isA4 = sound =>
  loudnessAt(sound, 440) > 0.01 && [73.3, 220, 415, 466].every(hertz => loudnessAt(sound, hertz) < 0.001)
export const isSilent = ({ left, difference }) => [...left, ...difference].every(sample => Math.abs(sample) < 1e-6)
export const isAbout = (measured, expected) => Math.abs(measured / expected - 1) < 0.01

// A strength of 1 is this loud, in one note with Volume at 80, as it is at first.
const fullStrength = 0.2 * 0.8 ** 2

export const hasStrength = (sound, hertz, strength) => isAbout(loudnessAt(sound, hertz), fullStrength * strength)

export const litKeys = `document.querySelectorAll(".piano [aria-pressed=true]").length`

export const click = words => evaluate(`[...document.querySelectorAll("button, label")]
  .find(control => control.innerText.trim() === "${words}").click()`)

export const warning = `document.querySelector(".play-bar [role=alert]")?.innerText ?? ""`

export const warns = (what, message) => eventually(what, warning, text => text === message)

export const [ctrl, shift] = [2, 8]

export async function tap(...which) {
  for (const type of ["keyDown", "keyUp"]) await strike(type, ...which)
}

// Each check begins on a first visit.
export async function run(checks) {
  try {
    await page("Page.enable")
    await page("Page.addScriptToEvaluateOnNewDocument", { source: `(${eavesdrop})()` })
    for (const check of checks) {
      await openAfresh()
      await check()
    }
  } finally {
    call("Browser.close")
    await exited
    await rm(profile, { recursive: true, force: true, maxRetries: 10 })
  }
}
