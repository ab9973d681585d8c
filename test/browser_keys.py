#!/usr/bin/env python3
"""Checks that the page leaves the browser its keys, such as Alt+Left for Back.

A page test can't tell whether a key was cancelled.
"""
import sys

from support.browser import run_checks, wait_for

SETUP = "?old=3d6&house=4d6ro1kh3&target=14&tie=win&wanted=65.00&foe=3d6&foe_tie=draw"

# The event is made in the page, so that a key that's left alone doesn't really go back.
IS_CANCELLED = """async (selector, key, held) => {
  const element = document.querySelector(selector)
  const flags = Object.fromEntries(held.map(name => [`${name}Key`, true]))
  const event = new KeyboardEvent("keydown", {key, code: key, bubbles: true, cancelable: true, ...flags})
  element.focus()
  element.dispatchEvent(event)
  await new Promise(requestAnimationFrame)
  return event.defaultPrevented
}"""

TARGET = """() => Number(document.querySelector(".plot").ariaValueNow)"""


def chart(tab, site):
    tab.call("Page.navigate", url=site + SETUP)
    wait_for(tab, SETUP, ".bar")
    for held, key in [("alt", "Left"), ("alt", "Right"), ("ctrl", "Left"), ("meta", "Left")]:
        if tab.run(IS_CANCELLED, ".plot", f"Arrow{key}", [held]):
            yield f"the chart cancels {held}+{key}"
        if (target := tab.run(TARGET)) != 14:
            yield f"after {held}+{key}, the target is {target}"

    if not tab.run(IS_CANCELLED, ".plot", "ArrowLeft", []) or tab.run(TARGET) != 13:
        yield "Left alone doesn't make the target 13"


sys.exit(run_checks(chart))
