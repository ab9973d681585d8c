#!/usr/bin/env python3
"""Checks copying in a browser that refuses the clipboard, and in one that's slow to answer.

A page test's browser always copies at once, so neither can be tried there.
"""
import sys

from support.browser import PRESS, open_page, run_checks, set_screen, wait_for

FIRST_VISIT = "?old=3d6&house=4d6ro1kh3&target=14&tie=win&wanted=65.00&foe=3d6&foe_tie=draw"
OPENING = "?old=3d6&house=2d8&target=9&tie=win&wanted=50.00&foe=d6&foe_tie=draw"
FLANKING = "?old=1d20%2B5&house=2d20kh1%2B5&target=16&tie=win&wanted=50.00&foe=1d20%2B5&foe_tie=draw"
FLANKING_LINES = """\
Old rule: 1d20 + 5
House rule: 2d20kh1 + 5
A tie with the target succeeds.
Target 14: old 60%, house 84%
Target 15: old 55%, house 80%
Target 16: old 50%, house 75%
Target 17: old 45%, house 70%
Target 18: old 40%, house 64%
"""

SAYS = "words => document.body.innerText.includes(words)"

# What the host would get by pressing the keys that copy.
SELECTED = """() => {
  const field = document.activeElement
  return field.value.slice(field.selectionStart, field.selectionEnd)
}"""

FITS = """() => [...document.querySelectorAll("dialog, dialog *")].every(element => {
  const box = element.getBoundingClientRect()
  return box.left >= 0 && box.right <= innerWidth && element.scrollWidth <= element.clientWidth
})"""

# Leaves each request unanswered, as a browser does while it asks for permission.
HOLD_REQUESTS = """() => {
  window.held = []
  navigator.clipboard.writeText = text => new Promise((allow, refuse) => held.push({text, refuse}))
}"""


def open_flanking(tab, site):
    open_page(tab, site, OPENING)
    tab.run(PRESS, "Examples")
    tab.run(PRESS, "Flanking gives advantage")
    wait_for(tab, FLANKING, ".toast")


def refuse_clipboard(tab):
    tab.call("Browser.setPermission", permission={"name": "clipboard-write"}, setting="denied")


def refused_link(tab, site):
    refuse_clipboard(tab)
    open_page(tab, site, "")
    tab.run(PRESS, "Copy link")
    wait_for(tab, FIRST_VISIT, ".toast")
    if not tab.run(SAYS, "This browser wouldn't copy it. Use the link in the address bar."):
        yield "the page doesn't say that it couldn't copy the link"
    if tab.run("() => !!document.querySelector('dialog[open]')"):
        yield "a refused link opens a dialog"


def refused_text(tab, site):
    refuse_clipboard(tab)
    set_screen(tab, 320, 568, "light")
    open_flanking(tab, site)
    history = tab.call("Page.getNavigationHistory")
    tab.run(PRESS, "Copy for chat")
    wait_for(tab, FLANKING, "dialog:modal")
    if tab.run(SAYS, "copied") or not tab.run(SAYS, "Couldn't copy the text"):
        yield "the page doesn't say that it couldn't copy"
    if (text := tab.run(SELECTED)) != FLANKING_LINES + site + FLANKING:
        yield f"the text to copy by hand is {text!r}"
    if not tab.run(FITS):
        yield "the text to copy by hand doesn't fit a phone"

    tab.run(PRESS, "Close")
    if tab.run(SAYS, "Couldn't copy the text"):
        yield "Close leaves the text showing"
    if tab.call("Page.getNavigationHistory") != history or not tab.run(SAYS, "Undo"):
        yield "a refusal changed Back or Undo"


def slow(tab, site):
    open_flanking(tab, site)
    tab.run(HOLD_REQUESTS)
    for label in ["Target: one less", "Copy for chat", "Target: one more", "Copy for chat"]:
        tab.run(PRESS, label)

    texts = tab.run("() => held.map(request => request.text)")
    if len(texts) != 2 or texts[1] != FLANKING_LINES + site + FLANKING:
        yield f"two presses asked to copy {texts!r}"
    if tab.run(SAYS, "copied"):
        yield "the page says that it copied before the browser has answered"

    tab.run(PRESS, "Target: one more")
    tab.run(PRESS, "Against a roll")
    tab.run("() => held.forEach(request => request.refuse(new DOMException('', 'NotAllowedError')))")
    wait_for(tab, FLANKING.replace("target=16", "target=17"), "dialog:modal")
    if (text := tab.run(SELECTED)) != texts[-1]:
        yield f"a late refusal shows {text!r}, and not the text of the last press"


sys.exit(run_checks(refused_link, refused_text, slow))
