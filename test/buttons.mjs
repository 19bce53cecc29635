#!/usr/bin/env node
// Drags with the mouse's other buttons down, which a page test can't do.
import assert from "node:assert/strict"
import { withTab } from "./support/chromium.mjs"

const bits = { left: 1, right: 2, middle: 4 }

// These are across the middle of the stage, in its units, where the ball's radius is 1.
const whorl = -0.02
const pastParting = -0.7

// This waits for the mirror, which rests between paintings.
async function look() {
  await new Promise(done => setTimeout(done, 60))
  for (let frame = 0; frame < 3; frame++) await new Promise(requestAnimationFrame)
  const sample = canvas => {
    const { data } = canvas.getContext("2d").getImageData(0, 0, canvas.width, canvas.height)
    return data.filter((_, i) => i % 997 === 0).join()
  }

  return {
    fur: sample(document.querySelector("#fur")),
    mirror: sample(document.querySelector("#mirror")),
    tally: document.querySelector(".tally").textContent,
    isCancelTicked: document.querySelector(".lessons li").matches(".done"),
  }
}

// Every way to press and let go of these buttons, in this many steps.
function everyWay(buttons, steps) {
  if (steps === 0) return [[]]
  return everyWay(buttons, steps - 1).flatMap(way => buttons.map(button => [...way, button]))
}

// A drag combs if only the left button has been pressed since they were all up. Otherwise it turns.
function expectedOf(toggles) {
  const down = new Set()
  const pressed = new Set()
  for (const button of toggles) {
    if (!down.delete(button)) down.add(button)
    pressed.add(button)
    if (down.size === 0) pressed.clear()
  }

  if (pressed.size === 0) return "does nothing"
  return pressed.size === 1 && pressed.has("left") ? "combs" : "turns"
}

await withTab(async ({ send, run, visit }) => {
  await send("Emulation.setDeviceMetricsOverride", { width: 1100, height: 500, deviceScaleFactor: 1, mobile: false })
  await visit()
  const stage = await run(() => document.querySelector(".stage").getBoundingClientRect().toJSON())
  const y = Math.round(stage.y + stage.height / 2)
  const held = new Set()
  let x = 0

  function report(type, button) {
    const buttons = [...held].reduce((sum, name) => sum + bits[name], 0)
    return send("Input.dispatchMouseEvent", { type, x, y, button, buttons })
  }

  function moveTo(across) {
    x = Math.round(stage.x + stage.width * (1 + across / 1.55) / 2)
    return report("mouseMoved", [...held][0] ?? "none")
  }

  // Presses a button that's up, or lets go of one that's down.
  function toggle(button) {
    if (held.delete(button)) return report("mouseReleased", button)
    held.add(button)
    return report("mousePressed", button)
  }

  async function startAfresh() {
    await run(() => localStorage.clear())
    await visit()
  }

  // Toggles the buttons on the opening whorl, drags across the parting and back, and lets go.
  async function drag(toggles) {
    await moveTo(whorl)
    const before = await run(look)
    for (const button of toggles) await toggle(button)
    await moveTo(pastParting)
    const during = await run(look)
    await moveTo(whorl)
    for (const button of held) await toggle(button)
    const after = await run(look)

    if (after.tally === "2 whorls − 0 partings = 2 always" && after.isCancelTicked) return "combs"
    assert.equal(after.tally, "3 whorls − 1 parting = 2 always")
    assert(after.fur === before.fur && !after.isCancelTicked, `hair moved after ${toggles}`)
    return during.mirror === before.mirror ? "does nothing" : "turns"
  }

  for (const toggles of [["left", "right", "left"], ["left", "right"], ["left", "right", "right"]]) {
    assert.equal(await drag(toggles), "turns", `the drag after ${toggles} should turn the ball`)
    assert.equal(await drag(["left"]), "combs")
    await startAfresh()
  }

  // A turn that ends off the stage is over too.
  for (const [first, last] of [["left", "right"], ["right", "left"]]) {
    await moveTo(whorl)
    for (const button of ["left", "right", first]) await toggle(button)
    for (const across of [-1, -1.8]) await moveTo(across)
    await toggle(last)
    const before = await run(look)
    for (const across of [-1, whorl]) await moveTo(across)
    assert((await run(look)).fur === before.fur, `the ball moved with ${last} let go off the stage`)
    await startAfresh()
  }

  const shortWays = [1, 2, 3].flatMap(steps => everyWay(["left", "right", "middle"], steps))
  for (const toggles of [...shortWays, ...everyWay(["left", "right"], 4)]) {
    const outcome = await drag(toggles)
    assert.equal(outcome, expectedOf(toggles), `the drag after ${toggles}`)
    if (outcome === "combs") await startAfresh()
  }
})
