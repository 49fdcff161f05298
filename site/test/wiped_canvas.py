#!/usr/bin/env python3
"""Checks that the table and its marks come back after the browser wipes a canvas."""
from chromium import run_check

HELPERS = """
let restorations = 0
addEventListener("contextrestored", () => restorations++, true)

// These are the pens of all the page's canvases, whether or not they're in sight.
const pens = []
const { getContext } = HTMLCanvasElement.prototype
HTMLCanvasElement.prototype.getContext = function (...options) {
  const pen = getContext.apply(this, options)
  pens.push(pen)
  return pen
}

// This is what the HTML standard has a browser do to a canvas whose memory it has lost.
function wipe(pen) {
  pen.reset()
  for (const name of ["contextlost", "contextrestored"]) pen.canvas.dispatchEvent(new Event(name))
}

function thumbnail() {
  const pen = new OffscreenCanvas(200, 200).getContext("2d")
  pen.drawImage(document.querySelector("canvas"), 0, 0, 200, 200)
  return pen.getImageData(0, 0, 200, 200).data
}

const looksLike = picture => thumbnail().every((byte, i) => Math.abs(byte - picture[i]) <= 16)

// The ball and the sun glide on for a moment after a roll.
async function steadyPicture() {
  for (;;) {
    const picture = thumbnail()
    await frames(30)
    if (String(picture) == String(thumbnail())) return picture
  }
}

async function comesBack(picture) {
  for (let tries = 0; tries < 30; tries++) {
    await frames(10)
    if (looksLike(picture)) return true
  }
  return false
}
"""


def check(browser, address):
    browser.open(address, HELPERS)
    browser.run("until(() => shows('7 rolls left'))")
    browser.run("document.querySelector('.controls button').click()")
    browser.run("until(() => shows('6 rolls left'))")
    browser.run("steadyPicture().then(picture => window.scorched = picture)")

    # The page may start over with new pens after each wipe, so this counts back from the newest.
    for index in range(1, browser.run("pens.length") + 1):
        if not browser.run(f"wipe(pens.at(-{index})), comesBack(scorched)"):
            yield f"The picture didn't come back after canvas {index} was wiped."

    browser.call("Browser.crashGpuProcess")
    browser.run("until(() => restorations > 0)")
    if not browser.run("comesBack(scorched)"):
        yield "The picture didn't come back after the GPU's process crashed."


run_check(check)
