#!/usr/bin/env node
// When the browser restarts its graphics, the dune comes back by itself as it was.
import assert from "node:assert/strict"
import { withTab } from "./chromium.mjs"

// Does to each canvas what the browser does when it loses one and gives it back.
function restartGraphics() {
  for (const canvas of document.querySelectorAll("canvas")) {
    if (!canvas.dispatchEvent(new Event("contextlost", { cancelable: true }))) throw Error("kept lost")
    canvas.getContext("2d").reset()
    canvas.dispatchEvent(new Event("contextrestored"))
  }
}

async function checkComesBack(tab, name) {
  await tab.waitFor(".board:not(.playing)")
  await tab.drawn()
  await tab.run(() => {
    window.look = () => [
      document.body.innerText,
      localStorage.getItem("progress"),
      ...[...document.querySelectorAll("canvas")].map(canvas => canvas.toDataURL()),
    ].join()
    window.before = look()
  })

  await tab.run(restartGraphics)
  assert(await tab.becomesTrue(() => look() === before), `${name} didn't come back as it was`)
}

// As with a finger, the first press aims and the second drops.
async function drop(tab, cell) {
  for (let press = 0; press < 2; press++) await tab.click(`#cell-${cell}`)
}

// Presses a button in each part of the page by turns, and then a stack, which aims or drops.
function pressSomething(step) {
  const parts = [".cells", ".controls, .replay", ".cells", ".friend, .scoreboard", ".replay, .stages"]
  const buttons = document.querySelectorAll(`:is(${parts[step % parts.length]}) button:enabled`)
  buttons[step * 7 % buttons.length]?.click()
  document.querySelector(`#cell-${step * 7 % 25}`).click()
}

const textOf = (tab, selector) => tab.run(it => document.querySelector(it).textContent, selector)

await withTab("2027-03-01", async tab => {
  await tab.resize(390, 664)
  await tab.visit("/")
  await drop(tab, 23)
  await checkComesBack(tab, "my game")
  assert.equal(await textOf(tab, ".score strong"), "186")

  await tab.resize(1280, 800)
  await tab.click("#watch-best")
  await checkComesBack(tab, "a replay")
  assert.equal(await textOf(tab, "#replay-count"), "Drop 0 of 1")
  assert.equal(await textOf(tab, ".mirage h2"), "Mirage: T on D5")

  // Then the graphics restart after each step of a walk, whatever that has left on any canvas.
  await tab.visit("/?game=60-dawn-usila")
  for (let step = 0; step < 40; step++) {
    await checkComesBack(tab, `the page before step ${step}`)
    await tab.run(pressSomething, step)

    // This skips to the end of any drop.
    await tab.run(() => document.querySelector(".playing #cell-0")?.click())
  }
})
