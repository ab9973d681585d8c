#!/usr/bin/env python3
"""Checks that the page leaves the browser its keys, such as Alt+Left for Back.

A page test can't tell whether a key was cancelled.
"""
import itertools
import sys

from support.browser import PRESS, QUESTIONS, open_page, run_checks

SETUP = "?old=3d6&house=4d6ro1kh3&target=14&tie=win&wanted=65.00&foe=3d6&foe_tie=draw"

# The event is made in the page, so that a key that's left alone doesn't really go back.
# `pressKey` returns whether it was cancelled.
DEFINE_PRESS_KEY = """() => {
  window.pressKey = async (element, key, held) => {
    const flags = Object.fromEntries(held.map(name => [`${name}Key`, true]))
    const event = new KeyboardEvent("keydown", {key, bubbles: true, cancelable: true, ...flags})
    element.focus()
    element.dispatchEvent(event)
    await scheduler.yield()
    return event.defaultPrevented
  }
}"""

PRESS_CHART = """(key, held) => pressKey(document.querySelector(".plot"), key, held)"""

TARGET = """() => Number(document.querySelector(".plot").ariaValueNow)"""

# Presses each arrow, with each set of held keys, on all that can have the focus.
TAKEN_KEYS = """async helds => {
  const taken = [], shown = () => document.querySelector("main").textContent
  for (const element of document.querySelectorAll("button, input, select, [tabindex]")) {
    const name = element.ariaLabel ?? element.textContent.trim().slice(0, 30), before = shown()

    // Stet's menu opens on Up or Down whatever is held, as a list does on Alt+Down.
    const upAndDown = name == "Examples" ? [] : ["ArrowUp", "ArrowDown"]
    for (const held of helds) {
      for (const key of ["ArrowLeft", "ArrowRight", ...upAndDown]) {
        if (await pressKey(element, key, held)) taken.push(`${name} cancels ${held.join("+")}+${key}`)
        if (shown() != before) return [...taken, `${name} acts on ${held.join("+")}+${key}`]
      }
    }
  }

  return taken
}"""


def open_with_keys(tab, site):
    open_page(tab, site, SETUP)
    tab.run(DEFINE_PRESS_KEY)


def chart(tab, site):
    open_with_keys(tab, site)
    for held, key in [("alt", "Left"), ("alt", "Right"), ("ctrl", "Left"), ("meta", "Left")]:
        if tab.run(PRESS_CHART, f"Arrow{key}", [held]):
            yield f"the chart cancels {held}+{key}"
        if (target := tab.run(TARGET)) != 14:
            yield f"after {held}+{key}, the target is {target}"

    if not tab.run(PRESS_CHART, "ArrowLeft", []) or tab.run(TARGET) != 13:
        yield "Left alone doesn't make the target 13"


def whole_page(tab, site):
    names = ["alt", "ctrl", "meta", "shift"]
    helds = [held for size in [1, 2] for held in itertools.combinations(names, size)]
    helds.remove(("shift",))
    open_with_keys(tab, site)
    for question in tab.run(QUESTIONS):
        tab.run(PRESS, question)
        yield from (f"under {question}, {fault}" for fault in tab.run(TAKEN_KEYS, helds))


sys.exit(run_checks(chart, whole_page))
