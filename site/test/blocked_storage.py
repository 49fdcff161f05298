#!/usr/bin/env python3
"""Checks that with site data blocked, a phone can catch the ball, and Back keeps the sheet."""
import json
from chromium import run_check

HELPERS = """
function middleOf(selector) {
  const { x, y, width, height } = document.querySelector(selector).getBoundingClientRect()
  return JSON.stringify({ x: x + width / 2, y: y + height / 2 })
}

let wasKept = false
addEventListener("pageshow", event => wasKept = event.persisted)
"""


def tap(browser, selector):
    point = json.loads(browser.run(f"middleOf('{selector}')"))
    browser.call("Input.dispatchTouchEvent", type="touchStart", touchPoints=[point])
    browser.call("Input.dispatchTouchEvent", type="touchEnd", touchPoints=[])


def check(browser, address):
    browser.open(address, HELPERS)
    browser.call("Emulation.setDeviceMetricsOverride",
                 width=390, height=800, deviceScaleFactor=1, mobile=True)
    browser.run("until(() => shows('7 rolls left') && innerWidth == 390).then(() => frames(5))")
    tap(browser, ".controls .primary")
    browser.run("until(() => shows('saved on this device'))")
    tap(browser, ".catch")
    browser.run("frames(10)")
    if not browser.run("shows('6 rolls left')"):
        yield "A tap on Catch didn't catch the ball."

    browser.run("until(() => shows('6 rolls left'))")
    words = browser.run("words()")
    browser.visit(address + "licenses.txt")
    browser.travel(-1, address)
    browser.run("frames(5)")

    # A browser is free to drop a page, and then has nowhere to get the sheet from.
    if browser.run("wasKept") and browser.run("words()") != words:
        yield "Back changed the sheet."


run_check(check, {"profile": {"default_content_setting_values": {"cookies": 2}}})
