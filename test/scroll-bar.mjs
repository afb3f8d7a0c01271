#!/usr/bin/env node
// The header fits a desktop window, where a scroll bar takes some of the width.
import assert from "node:assert/strict"
import { withTab } from "./chromium.mjs"

// The parts of the header that overlap another, are cut off, or stick out of the page, and
// whatever has to be scrolled sideways.
function misplacedParts() {
  const parts = [...document.querySelectorAll("h1, .days > *, [role=tab], .tools button")]
  const overlap = (a, b) =>
    Math.min(a.right, b.right) - Math.max(a.left, b.left) > 0.01
    && Math.min(a.bottom, b.bottom) - Math.max(a.top, b.top) > 0.01

  const scrolling = ["html", ".stages"].filter(selector => {
    const element = document.querySelector(selector)
    return element.scrollWidth > element.clientWidth
  })

  return parts.filter(part => {
    const box = part.getBoundingClientRect()
    return box.left < 0
      || box.right > document.documentElement.clientWidth
      || part.scrollWidth > part.clientWidth
      || parts.some(other => other !== part && overlap(box, other.getBoundingClientRect()))
  }).map(part => part.ariaLabel ?? part.textContent).concat(scrolling)
}

await withTab("2027-12-30", async tab => {
  await tab.resize(320, 600)
  await tab.visit("/?game=328-dawn-a")
  await tab.waitFor(".today")
  assert.equal(await tab.run(() => document.documentElement.clientWidth), 305)
  assert.equal(await tab.run(() => document.querySelector(".date").innerText), "No. 328 · Nov 24, 2027")
  assert.deepEqual(await tab.run(misplacedParts), [])
})

// A layout has the least room just past the boundary where it begins. site/style.css lists them.
const rem = 16
const layoutWidths = { narrowTablet: 44 * rem + 1, tablet: 52 * rem + 1, laptop: 60 * rem + 1 }

// So it does at any width, with a date that's as long, and with one whose number has grown.
await withTab("2029-12-30", async tab => {
  const widths = [...Array.from({ length: 60 }, (_, at) => 320 + 8 * at), ...Object.values(layoutWidths)]
  const misplaced = []
  for (const number of [328, 1059]) {
    await tab.visit(`/?game=${number}-dawn-a`)
    await tab.waitFor(".today")
    for (const height of [390, 600]) {
      for (const width of widths) {
        await tab.resize(width, height)
        const parts = await tab.run(misplacedParts)
        if (parts.length > 0) misplaced.push(`No. ${number} at ${width} by ${height}: ${parts}`)
      }
    }
  }

  assert.deepEqual(misplaced, [])
})
