#!/usr/bin/env node
// Plays the built page in Chromium, and measures what reaches the loudspeaker. Page tests can't,
// since the audio thread doesn't run on their simulated clock.
import { spawn } from "node:child_process"
import { once } from "node:events"
import { mkdtemp, readFile, rm } from "node:fs/promises"
import { createServer } from "node:http"
import { tmpdir } from "node:os"
import { extname, join } from "node:path"
import { setTimeout as sleep } from "node:timers/promises"

const types = { ".html": "text/html", ".js": "text/javascript", ".mjs": "text/javascript" }

const server = createServer(async (request, response) => {
  const file = join(process.env.SITE, request.url === "/" ? "index.html" : request.url)
  const body = await readFile(file).catch(() => null)
  response.writeHead(body ? 200 : 404, { "content-type": types[extname(file)] ?? "text/plain" })
  response.end(body)
}).listen(0, "127.0.0.1")
await once(server, "listening")

const profile = await mkdtemp(join(tmpdir(), "glass-flower-"))
const flags = [
  "--headless",
  "--mute-audio",
  "--window-size=1280,900",
  "--remote-debugging-pipe",
  `--user-data-dir=${profile}`,
]
if (process.getuid() === 0) flags.push("--no-sandbox")
const chromium = spawn(process.env.CHROME_PATH || "chromium", flags, {
  stdio: ["ignore", "ignore", "ignore", "pipe", "pipe"],
  timeout: 120_000,
})
const exited = once(chromium, "exit").finally(() => server.close())

// The DevTools protocol is JSON, with a zero byte after each message.
const waiting = []
let unread = ""
chromium.stdio[4].on("data", chunk => {
  const messages = (unread + chunk).split("\0")
  unread = messages.pop()
  for (const { id, result } of messages.map(text => JSON.parse(text))) waiting[id]?.(result)
})

function call(method, params, sessionId) {
  return new Promise(resolve => {
    const id = waiting.push(resolve) - 1
    chromium.stdio[3].write(JSON.stringify({ id, method, params, sessionId }) + "\0")
  })
}

// This runs in the page, and copies whatever is connected to the loudspeaker.
function eavesdrop() {
  const connect = AudioNode.prototype.connect
  let ear
  AudioNode.prototype.connect = function (target, ...rest) {
    if (target === this.context.destination) {
      connect.call(this, (ear ??= new AnalyserNode(this.context, { fftSize: 8192 })))
    }
    return connect.call(this, target, ...rest)
  }
  window.listen = () => {
    const samples = new Float32Array(8192)
    ear?.getFloatTimeDomainData(samples)
    return { rate: ear?.context.sampleRate, samples: [...samples] }
  }
}

const { targetId } = await call("Target.createTarget", { url: "about:blank" })
const { sessionId } = await call("Target.attachToTarget", { targetId, flatten: true })
const page = (method, params) => call(method, params, sessionId)

async function evaluate(expression) {
  return (await page("Runtime.evaluate", { expression, returnByValue: true }))?.result.value
}

const keyA4 = type => page("Input.dispatchKeyEvent", { type, key: "h", code: "KeyH" })

const loseFocus = () => evaluate(`window.dispatchEvent(new Event("blur"))`)

const slide = (label, value) => evaluate(`{
  const slider = document.querySelector('input[aria-label="${label}"]')
  slider.value = ${value}
  slider.dispatchEvent(new Event("input", { bubbles: true }))
}`)

async function eventually(what, expression, holds) {
  for (const deadline = Date.now() + 20_000; Date.now() < deadline; await sleep(100)) {
    if (holds(await evaluate(expression))) return console.log(`ok: ${what}`)
  }
  throw new Error(`never true: ${what}`)
}

function loudnessAt({ rate, samples }, hertz) {
  let cosine = 0, sine = 0
  samples.forEach((sample, i) => {
    const faded = sample * Math.sin(Math.PI * i / samples.length) ** 2
    cosine += faded * Math.cos(2 * Math.PI * hertz * i / rate)
    sine += faded * Math.sin(2 * Math.PI * hertz * i / rate)
  })
  return 4 * Math.hypot(cosine, sine) / samples.length
}

const isA4 = sound =>
  loudnessAt(sound, 440) > 0.01 && [73.3, 220, 415, 466].every(hertz => loudnessAt(sound, hertz) < 0.001)
const isSilent = sound => sound.samples.every(sample => Math.abs(sample) < 1e-6)

try {
  await page("Page.enable")
  await page("Page.addScriptToEvaluateOnNewDocument", { source: `(${eavesdrop})()` })
  await page("Page.navigate", { url: `http://127.0.0.1:${server.address().port}/` })
  await eventually("the page loads", `!!document.querySelector(".piano")`, Boolean)

  await keyA4("keyDown")
  await eventually("A4 is 440 Hz on a centered circle", "listen()", isA4)
  await slide("Size", 100)
  await eventually("an orbit within one color is silent", "listen()", isSilent)
  await slide("Squeeze", 70)
  await slide("Size", 480)
  await eventually("A4 is 440 Hz on a squeezed orbit", "listen()", isA4)
  await loseFocus()
  await eventually("the note ends when the window loses the focus", "listen()", isSilent)

  const { x, y, width } = await evaluate(`document.querySelector(".slice").getBoundingClientRect().toJSON()`)
  await page("Input.dispatchMouseEvent", { type: "mousePressed", button: "left", x: x + width / 2, y: y + width / 2 })
  await eventually("holding the orbit sounds the last note", "listen()", isA4)
  await loseFocus()
  await eventually("that ends with the focus too", "listen()", isSilent)
} finally {
  call("Browser.close")
  await exited
  await rm(profile, { recursive: true, force: true, maxRetries: 10 })
}
