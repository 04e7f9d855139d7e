#!/usr/bin/env node
// Plays with Chromium's emulated pen.
import assert from "node:assert/strict"
import { setTimeout as sleep } from "node:timers/promises"
import { withChromium } from "./chromium.mjs"

const errand = "/?level=errand&seed=1"
const fog = "/?level=fog&seed=1"
const clean = "0 grumbles, 0 hints"

function middleOf(tab, label) {
  return tab.run(label => {
    const box = [...document.querySelectorAll("button")]
      .find(button => (button.ariaLabel ?? button.textContent) === label)
      .getBoundingClientRect()
    return { x: box.x + box.width / 2, y: box.y + box.height / 2 }
  }, label)
}

// Once the page has been drawn again, Chromium tells it of a mouse wherever the pen last was.
async function settle(tab) {
  for (let frame = 0; frame < 3; frame++) await tab.run(() => new Promise(requestAnimationFrame))
}

async function hover(tab, label, pointerType = "pen") {
  const at = await middleOf(tab, label)
  await tab.send("Input.dispatchMouseEvent", { type: "mouseMoved", ...at, pointerType })
  await settle(tab)
}

async function tap(tab, label, pointerType = "pen") {
  const at = await middleOf(tab, label)
  if (pointerType === "touch") {
    await tab.send("Input.dispatchTouchEvent", { type: "touchStart", touchPoints: [at] })
    await tab.send("Input.dispatchTouchEvent", { type: "touchEnd", touchPoints: [] })
  } else {
    const press = { ...at, pointerType, button: "left", clickCount: 1 }
    await tab.send("Input.dispatchMouseEvent", { type: "mousePressed", ...press })
    await tab.send("Input.dispatchMouseEvent", { type: "mouseReleased", ...press })
  }

  // For half a second, Stet takes a tap on whatever has come up there for half of a double tap.
  await sleep(550)
  await settle(tab)
}

function shown(tab) {
  return tab.run(() => {
    const all = selector => [...document.querySelectorAll(selector)]
    return {
      pins: all(".pins span").map(it => it.textContent).join(" "),
      tally: all(".tally")[0].textContent,
      tried: all(":has(.choices) .aimed").map(it => it.ariaLabel),
      offered: all(".choices button").map(it => it.textContent),
    }
  })
}

const trying = (pins, tried) => ({ pins, tally: clean, tried, offered: ["Cross out", "Pin"] })
const pinned = pins => ({ pins, tally: clean, tried: [], offered: [] })

async function oneTapTriesAndTwoPin(open, hoversFirst) {
  async function expectOfTap(tab, label, expected) {
    if (hoversFirst) await hover(tab, label)
    await tap(tab, label)
    assert.deepEqual(await shown(tab), expected)
  }

  const moves = await open(errand)
  await expectOfTap(moves, "Indigo to F1", trying("D6 F2", ["Saffron to D5", "Indigo to F1"]))
  await expectOfTap(moves, "Saffron to D7", trying("D6 F2", ["Saffron to D7", "Indigo to F3"]))
  await expectOfTap(moves, "Saffron to D7", pinned("D6 F2 D7 F3"))
  await hover(moves, "Saffron to H7", "mouse")
  await tap(moves, "Saffron to H7", "mouse")
  assert.deepEqual(await shown(moves), pinned("D6 F2 D7 F3 H7 F3"))

  const places = await open(fog)
  await expectOfTap(places, "Saffron at E9", pinned(""))
  await expectOfTap(places, "Indigo at C5", trying("", ["Indigo at C5"]))
  await expectOfTap(places, "Indigo at I7", trying("", ["Indigo at I7"]))
  await expectOfTap(places, "Indigo at I7", pinned("E9 I7"))
}

// The two rings of a glide have one meaning, which is the second sentence of their descriptions.
function openRings(tab) {
  return tab.run(() => [...document.querySelectorAll(".target:not(.crossed)")].map(ring => ({
    label: ring.ariaLabel,
    meaning: ring.ariaDescription.split(". ")[1],
  })))
}

function saved(tab) {
  return tab.run(() => localStorage.getItem("two-geese"))
}

// Whatever came before, the one gesture here that may cost anything is a second tap on a ring.
async function tryingIsFree(tab, seed) {
  const draw = list => list[(seed = seed * 48271 % 2147483647) % list.length]
  const story = []
  let tapped = null
  for (let step = 0; step < 35; step++) {
    const rings = await openRings(tab)
    if (rings.length === 0) break

    const [gesture, pointer] = draw([
      [tap, "pen"], [tap, "pen"], [tap, "touch"], [hover, "pen"], [hover, "pen"], [hover, "mouse"],
    ])
    const ring = draw([draw(rings), draw(rings), tapped ?? draw(rings)])
    const isSecondTap = gesture === tap && ring.meaning === tapped?.meaning
    const before = await saved(tab)
    await gesture(tab, ring.label, pointer)
    story.push(`${gesture.name} of ${pointer} on ${ring.label}`)
    assert.equal(await saved(tab) !== before, isSecondTap, story.join(", "))

    // A mouse takes over from a tap, and a pen that hovers doesn't.
    if (isSecondTap || pointer === "mouse") tapped = null
    else if (gesture === tap) tapped = ring
    if (tapped) assert((await shown(tab)).tried.includes(tapped.label), story.join(", "))
  }
}

await withChromium(async open => {
  await tryingIsFree(await open(errand), 1)
  const places = await open(fog)
  await tap(places, "Saffron at E5")
  await tryingIsFree(places, 2)

  for (const hoversFirst of [false, true]) await oneTapTriesAndTwoPin(open, hoversFirst)
})
