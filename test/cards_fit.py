#!/usr/bin/env python3
"""Checks that the cards' controls fit, on any screen from 320 px up.

A page test can measure a list, but can't tell whether its choice is cut off, and has no scrollbar.
"""
import itertools
import sys
import urllib.parse

from support.browser import PRESS, QUESTIONS, open_page, run_checks, set_screen

# With two or three groups, a sign and a Remove button share each group's row with its dice.
SEVERAL_GROUPS = (
    "?old=3d6&house=1d100%2B12d4-2d6kh1&target=14&tie=win&wanted=65.00"
    "&foe=20d100ro%3C%3D37!4kh12%3E%3D51f%3C%3D13dbl-1d100&foe_tie=draw"
)

# Between them, these have each kind of row that a card can have, with its longest choice.
RULES = [
    "3d6",
    "-20d100rr<=99!5kh20>=100f<=99dbl - 99",
    "1d100ro<=2!4 + 20d2kl20 - 2d100rr<=98!1>=99f<=2",
]

# From 640 px up, these include widths at which a second column has only just found room.
WIDTHS = [320, 335, 350, 365, 380, 400, 430, 500, 640, 670, 685, 700, 715, 768, 992, 1050, 1080, 1366]

# A list shows its whole choice if it's as wide as a copy that has only that choice, and free room.
FAULTS = """() => {
  const faults = [], page = document.documentElement
  if (page.scrollWidth > page.clientWidth) faults.push("the page scrolls sideways")

  const lists = [...document.querySelectorAll("select")]
  const copies = lists.map(list => {
    const copy = list.cloneNode()
    copy.append(list.selectedOptions[0].cloneNode(true))
    copy.style = "position: fixed; width: max-content; min-width: 0; max-width: none"
    list.after(copy)
    return copy
  })

  lists.forEach((list, at) => {
    if (list.getBoundingClientRect().width < copies[at].getBoundingClientRect().width - 0.5) {
      faults.push(`${list.ariaLabel} cuts off "${list.value}"`)
    }
  })

  copies.forEach(copy => copy.remove())

  for (const control of document.querySelectorAll(".card :is(button, input, select)")) {
    const box = control.getBoundingClientRect(), card = control.closest(".card").getBoundingClientRect()
    if (box.width > 0 && (box.left < card.left || box.right > card.right)) {
      faults.push(`${control.ariaLabel ?? control.textContent} sticks out of its card`)
    }
  }

  return faults
}"""


def several_groups(tab, site):
    open_page(tab, site, SEVERAL_GROUPS)
    tab.run(PRESS, "Against a roll")
    for width in [320, 360, 375, 768, 1366]:
        set_screen(tab, width, 800, "light")
        yield from (f"at {width} px, {fault}" for fault in tab.run(FAULTS))


def longest_choices(tab, site):
    for rule, is_touch in itertools.product(RULES, [False, True]):
        tab.call("Emulation.setTouchEmulationEnabled", enabled=is_touch)
        query = "?old={0}&house={0}&target=-999&tie=win&wanted=100.00&foe={0}&foe_tie=lose"
        query = query.format(urllib.parse.quote(rule.replace(" ", ""), safe="!"))
        open_page(tab, site, query)
        for question in tab.run(QUESTIONS):
            tab.run(PRESS, question)
            for width in WIDTHS if question == "Against a roll" else [320, 685, 992]:
                set_screen(tab, width, 600, "light")
                where = f"{rule}, {question}, at {width} px{' by touch' if is_touch else ''}"
                yield from (f"{where}: {fault}" for fault in tab.run(FAULTS))


sys.exit(run_checks(several_groups, longest_choices))
