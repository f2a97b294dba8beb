#!/usr/bin/env node
// Leaves the built page and comes back, drops its connection and fills its storage, in Chromium.
import assert from "node:assert"
import { setTimeout as sleep } from "node:timers/promises"
import {
  click, ctrl, evaluate, eventually, hasStrength, hear, isA4, isSilent, key, keyA4, litKeys, loseFocus,
  loudnessAt, middleOf, mouse, network, openAfresh, origin, page, run, slide, tap, touch, warning, warns,
} from "./support/chromium.mjs"

const hasA4Alone = sound => hasStrength(sound, 440, 0.854) && loudnessAt(sound, 261.6) < 0.001

// Goes Back, lets go there, and comes Forward to the same page, which the browser has kept.
async function leaveAndReturn(letGo) {
  await evaluate(`window.isKept = true; history.back()`)
  await eventually("Back leaves the page", "location.pathname", path => path === "/earlier")
  await letGo()
  await evaluate(`history.forward()`)
  await eventually("Forward brings it back as it was", "window.isKept", Boolean)
}

async function openFromAnotherPage() {
  await page("Page.navigate", { url: `${origin}/earlier` })
  await eventually("another page loads", "location.pathname", path => path === "/earlier")
  await openAfresh()
  await slide("Room", 0)
}

async function keyHeldThroughBack() {
  await openFromAnotherPage()
  await keyA4("keyDown")
  await hear("H plays A4", isA4)
  await leaveAndReturn(() => keyA4("keyUp"))
  assert.equal(await evaluate(litKeys), 0)
  await hear("the key that was let go on the other page isn't stuck", isSilent)
  await keyA4("keyDown")
  await hear("it plays again", isA4)
}

async function holdOutlastsBack() {
  await openFromAnotherPage()
  await click("Hold")
  await tap("KeyH", "h")
  await hear("Hold keeps A4", hasA4Alone)
  await leaveAndReturn(() => {})
  assert.equal(await evaluate(litKeys), 1)
  assert.equal(await evaluate(`document.querySelector("[aria-label=A4]").ariaPressed`), "true")
  const back = await evaluate("audio.currentTime")
  await hear("it goes on after Back and Forward", sound => sound.time > back + 0.5 && hasA4Alone(sound))
  await click("Hold")
  assert.equal(await evaluate(litKeys), 0)
  const off = await evaluate("audio.currentTime")
  assert(isSilent(await hear("Hold has been off for a second", sound => sound.time > off + 1)))
}

// The page is never told that any of these has been let go.
async function whateverIsHeldOnLeaving() {
  const orbit = `document.querySelector(".orbit").getAttribute("transform")`
  for (const leave of [loseFocus, () => leaveAndReturn(() => {})]) {
    for (const pointer of ["mouse", "finger"]) {
      for (const selector of ["[aria-label=F4]", ".slice"]) {
        await openFromAnotherPage()
        await tap("KeyB", "b")  // A finger that hasn't lifted isn't enough for a browser to allow sound.
        const point = await middleOf(selector)
        await (pointer === "mouse" ? mouse("mousePressed", point) : touch("touchStart", point))
        await hear(`a ${pointer} on ${selector} sounds`, sound => !isSilent(sound))
        if (selector !== ".slice") await keyA4("keyDown")
        await leave()
        await hear("it's let go", isSilent)

        const aside = { x: point.x + 100, y: point.y }
        await (pointer === "mouse" ? mouse("mouseMoved", aside) : touch("touchMove", aside))
        await sleep(100)
        assert.deepEqual(await evaluate(`[${litKeys}, ${orbit}]`), [0, "translate(0 0) rotate(0)"])
        await (pointer === "mouse" ? mouse("mouseReleased", point) : touch("touchCancel"))
      }
    }
  }
}

const connectionWarning = "The sound hasn't loaded. Check your connection, and play a key to try again."

async function offlineForTheFirstNote() {
  await slide("Room", 0)
  await evaluate(`document.querySelector("[aria-label=Room]").dispatchEvent(new Event("change", { bubbles: true }))`)
  network.isOffline = true
  await tap("KeyA", "a")
  await warns("with no connection, the page says so", connectionWarning)
  network.isOffline = false
  await keyA4("keyDown")
  await hear("the next note sounds once the connection is back", hasA4Alone)
  await warns("the warning goes", "")
  await keyA4("keyUp")
  await hear("it fades to silence", isSilent)
  await tap("KeyZ", "z", ctrl)
  await eventually("Undo still works", `document.querySelector("[aria-label=Room]").value`, room => room === "30")
}

// The notes come from taps, Hold, the tune and a drag.
async function playAndLetGo() {
  for (const letter of "adghcadcv") await tap(`Key${letter.toUpperCase()}`, letter)
  await sleep(500)
  await tap("KeyV", "v")
  for (const type of ["mousePressed", "mouseReleased"]) await mouse(type, await middleOf(".slice"))
}

// Requests may fail at once. Or they may hang until after the next strike, and then arrive or fail.
async function howeverTheConnectionDrops() {
  for (const outcome of ["fails", "hangs and arrives", "hangs and fails"]) {
    await openAfresh()
    const hang = Promise.withResolvers()
    network.isOffline = outcome === "fails" || hang.promise
    await slide("Size", 240)
    await key("keyDown", "s")
    await warns(`the connection ${outcome}, and the page says so`, connectionWarning)
    await key("keyUp", "s")
    await playAndLetGo()
    for (const [label, value] of [["Size", 480], ["Room", 0]]) await slide(label, value)
    await sleep(300)
    assert.equal(await evaluate(warning), connectionWarning)

    network.isOffline = false
    await keyA4("keyDown")
    hang.resolve(outcome === "hangs and fails")
    const { left } = await hear("the next note has the latest sound", hasA4Alone)
    await warns("the warning goes", "")
    await keyA4("keyUp")
    await hear("nothing sticks", isSilent)
    assert(await evaluate("peak") < 1.02 * Math.max(...left.map(Math.abs)), "a note sounded late")
  }
}

async function tapOnceTheConnectionIsBack() {
  network.isOffline = true
  await tap("KeyA", "a")
  await warns("the first tap finds no connection", connectionWarning)
  network.isOffline = false
  await tap("KeyH", "h")
  await eventually("even a short tap is then heard", "peak", peak => peak > 0.05)
}

// A busy machine can only make it seem slower, so the best try counts.
async function holdThroughADroppedConnection() {
  let delay = Infinity
  for (let tries = 0; tries < 5 && delay >= 1000; tries++) {
    await openAfresh()
    await slide("Room", 0)
    await click("Hold")
    network.isOffline = true
    await tap("KeyH", "h")
    await warns("a held note finds no connection", connectionWarning)
    network.isOffline = false
    const start = Date.now()
    await tap("KeyK", "k")
    await hear("it sounds along with the next", sound => [440, 523.25].every(hertz => hasStrength(sound, hertz, 0.854)))
    delay = Date.now() - start
    assert.equal(await evaluate(warning), "")
  }
  assert(delay < 1000, `the notes took ${delay} ms`)
}

const fillStorage = () => evaluate(`for (let size = 1 << 22; size >= 1; ) {
  try { localStorage.setItem("filler", (localStorage.filler ?? "") + "x".repeat(size)) } catch { size >>= 1 }
}`)

const hasRepeats = (what, repeats) =>
  eventually(what, `document.querySelector("[aria-label=Repeats]").value`, value => value === `${repeats}`)

// The room that one flower leaves is just enough for the next, whichever way it's discarded.
async function fullStorage() {
  for (const isOnSlice of [false, true]) {
    await openAfresh()
    await slide("Repeats", 3)
    await click("Keep")
    await fillStorage()
    if (isOnSlice) await click("Discard")
    await slide("Repeats", 5)
    if (!isOnSlice) {
      await click("Daisy")
      await eventually("a full browser refuses Daisy", `document.querySelector(".toasts").innerText`, text => text.includes("bin"))
      await evaluate(`document.querySelector("[aria-label='Discard No. 1']").click()`)
    }
    await hasRepeats("my flower stays on the slice", 5)
    await click("Daisy")
    await hasRepeats("Daisy opens once there's room", 12)
    await evaluate(`document.body.replaceChildren(); location.reload()`)
    await eventually("one flower is kept", `document.querySelectorAll(".shelf button").length`, count => count === 7)
    await evaluate(`document.querySelector(".shelf button:last-of-type").click()`)
    await hasRepeats("it's mine", 5)
  }
}

await run([
  keyHeldThroughBack,
  holdOutlastsBack,
  whateverIsHeldOnLeaving,
  offlineForTheFirstNote,
  howeverTheConnectionDrops,
  tapOnceTheConnectionIsBack,
  holdThroughADroppedConnection,
  fullStorage,
])
