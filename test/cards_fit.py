#!/usr/bin/env python3
"""Checks that the cards' controls fit, on any screen from 320 px up.

A page test can measure a list, but can't tell whether its choice is cut off, and has no scrollbar.
"""
import sys

from support.browser import run_checks, set_screen, wait_for

TICKET = (
    "?old=3d6&house=1d100%2B12d4-2d6kh1&target=14&tie=win&wanted=65.00"
    "&foe=20d100ro%3C%3D37!4kh12%3E%3D51f%3C%3D13dbl-1d100&foe_tie=draw"
)

PICK_QUESTION = """async label => {
  [...document.querySelectorAll("[role=tab]")].find(tab => tab.textContent.trim() == label).click()
  await new Promise(requestAnimationFrame)
}"""

# A list shows its whole choice if it's as wide as a copy that has only that choice, and free room.
FAULTS = """() => {
  const faults = [], page = document.documentElement
  if (page.scrollWidth > page.clientWidth) faults.push("the page scrolls sideways")

  for (const list of document.querySelectorAll("select")) {
    const copy = list.cloneNode(), choice = list.selectedOptions[0]
    copy.append(choice.cloneNode(true))
    copy.style = "position: fixed; width: max-content; min-width: 0; max-width: none"
    list.after(copy)
    const needed = copy.getBoundingClientRect().width
    copy.remove()
    if (list.getBoundingClientRect().width < needed - 0.5) {
      faults.push(`${list.ariaLabel} cuts off "${choice.text}"`)
    }
  }

  for (const control of document.querySelectorAll(".card :is(button, input, select)")) {
    const box = control.getBoundingClientRect(), card = control.closest(".card").getBoundingClientRect()
    if (box.width > 0 && (box.left < card.left || box.right > card.right)) {
      faults.push(`${control.ariaLabel ?? control.textContent} sticks out of its card`)
    }
  }

  return faults
}"""


def ticket_setup(tab, site):
    tab.call("Page.navigate", url=site + TICKET)
    wait_for(tab, TICKET, ".bar")
    tab.run(PICK_QUESTION, "Against a roll")
    for width in [320, 360, 375, 768, 1366]:
        set_screen(tab, width, 800, "light")
        yield from (f"at {width} px, {fault}" for fault in tab.run(FAULTS))


sys.exit(run_checks(ticket_setup))
