#!/usr/bin/env node
// Takes the built page's canvases away and gives them back, which a page test can't do. With --crash
// it also crashes Chromium's GPU process, on a GPU that's drawn in software, and that takes minutes.
import assert from "node:assert/strict"
import fs from "node:fs"
import { chromium, until, withPage } from "./support/chromium.mjs"

if (!chromium) {
  fs.writeFileSync(process.env.SKIP_FILE, "Chromium wasn't found.")
  process.exit(0)
}

const crashes = process.argv.includes("--crash")
const gpuFlags = [
  "--enable-gpu", "--use-angle=swiftshader", "--ignore-gpu-blocklist", "--enable-gpu-rasterization",
  "--disable-gpu-process-crash-limit",
]

// Notes every canvas that's drawn on, whether or not it's in the page.
function watchCanvases() {
  window.pens = new Set()
  const getContext = HTMLCanvasElement.prototype.getContext
  HTMLCanvasElement.prototype.getContext = function (...options) {
    const pen = getContext.apply(this, options)
    pens.add(pen)
    return pen
  }

  window.restorations = 0
  addEventListener("contextrestored", event => restorations += event.target.id === "map", true)
}

// What the HTML standard has a browser do to a canvas that it loses and then restores.
function loseCanvas(number) {
  const pen = [...pens][number]
  pen.reset()
  for (const event of ["contextlost", "contextrestored"]) pen.canvas.dispatchEvent(new Event(event))
}

// Each canvas is copied before it's read, since Chromium stops accelerating one that's read.
async function readPictures() {
  for (let frames = 0; frames < 2; frames++) await new Promise(requestAnimationFrame)
  return [...document.querySelectorAll("canvas")].map(canvas => {
    const pen = new OffscreenCanvas(96, 96).getContext("2d", { willReadFrequently: true })
    pen.drawImage(canvas, 0, 0, 96, 96)
    const name = canvas.id || canvas.ariaLabel || canvas.parentElement.innerText
    return { name, pixels: [...pen.getImageData(0, 0, 96, 96).data] }
  })
}

// The GPU may round a smoothed edge differently from one drawing to the next, by 1 or 2 in 255.
function looksSame(a, b) {
  return a.pixels.every((level, i) => Math.abs(level - b.pixels[i]) <= (crashes ? 4 : 0))
}

await withPage(crashes ? gpuFlags : [], watchCanvases, async ({ toBrowser, toPage, run }) => {
  const canvases = await run(() => [...Array(pens.size).keys()])
  const click = label => run(label => {
    [...document.querySelectorAll("button")].find(each => each.textContent.trim() === label).click()
  }, label)

  async function clickCell(column, row) {
    const map = await run(() => document.querySelector("#map").getBoundingClientRect().toJSON())
    const [x, y] = [map.x + (column + 1) * map.width / 17, map.y + (row + 1.25) * map.width / 17]
    for (const type of ["mousePressed", "mouseReleased"]) {
      await toPage("Input.dispatchMouseEvent", { type, x, y, button: "left", clickCount: 1 })
    }

    await toPage("Input.dispatchMouseEvent", { type: "mouseMoved", x: 0, y: 0 })
  }

  async function restartGraphics() {
    const before = await run(() => restorations)
    if (crashes) {
      await toBrowser("Browser.crashGpuProcess")
    } else {
      for (const number of canvases) await run(loseCanvas, number)
    }

    await until("the browser has recovered", async () => await run(() => restorations) > before)
  }

  async function expectPictures(wanted) {
    let wrong
    await until("the pictures are back", async () => {
      const shown = await run(readPictures)
      wrong = wanted.filter((picture, i) => !looksSame(picture, shown[i]))
      return wrong.length === 0
    }).catch(() => assert.fail(`not drawn again: ${wrong.map(each => each.name).join(", ")}`))
  }

  async function expectToSurvive(mishap) {
    const [pictures, words] = [await run(readPictures), await run(() => document.body.innerText)]
    await mishap()
    await expectPictures(pictures)
    assert.equal(await run(() => document.body.innerText), words)
  }

  assert((await run(readPictures)).some(picture => picture.name === "Biscuit the beagle"))

  // A browser that's short of memory may take any one canvas, and leave the rest.
  for (const number of canvases) await expectToSurvive(() => run(loseCanvas, number))
  await expectToSurvive(restartGraphics)

  // The first tree plays the morning out, and the second is the one to take back.
  await click("Tree")
  await clickCell(7, 0)
  const withoutTree = await run(readPictures)
  await clickCell(5, 9)
  assert((await run(readPictures)).some((picture, i) => !looksSame(picture, withoutTree[i])))
  await expectToSurvive(restartGraphics)
  await click("Undo")
  await expectPictures(withoutTree)
})
