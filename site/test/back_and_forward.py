#!/usr/bin/env python3
"""Checks that Back and Forward show the latest sheet when another site lies between two pages.

Chromium then runs the pages in different processes, each with its own copy of the tab's storage.
A page test has only the one site.
"""
from chromium import run_check

HELPERS = """
async function press(label) {
  [...document.querySelectorAll("button")].find(button => button.innerText == label).click()
  await frames(5)
}
"""

MOVES = [
    ["Roll", "Catch"], ["Fresh sheet"], ["Bring back the last sheet"], ["Roll", "Catch"],
    ["Fresh sheet"], ["Roll", "Catch"],
]


def settled_words(browser):
    return browser.run("until(() => shows('rolls left')).then(() => frames(5)).then(words)")


def check(browser, address):
    elsewhere = address.replace("127.0.0.1", "localhost") + "licenses.txt"
    browser.open(address, HELPERS)
    settled_words(browser)
    browser.run("press('Roll').then(() => press('Catch'))")
    browser.visit(elsewhere)
    browser.visit(address)
    settled_words(browser)
    for index, labels in enumerate(MOVES):
        for label in labels:
            browser.run(f"press('{label}')")

        words = settled_words(browser)
        step, name = (1, "Forward") if index % 2 else (-1, "Back")
        browser.travel(step, elsewhere)
        browser.travel(step, address)
        if settled_words(browser) != words:
            yield f"{name} undid {' and '.join(labels)}."
            return


run_check(check)
