#!/usr/bin/env python3
"""Checks, in the built site's pixels, that every possible result's bar can be seen.

A page test can measure a bar, but can't tell that it's covered by the other rule's, or is the color
of the paper. So this takes a picture with and without each rule's bars, and expects every one of
them to make a difference where it stands. A shade alone doesn't say whose result it is, so each also
has to have some of its own rule's color.

A browser drops background colors in high contrast and on paper, so there it looks for all that's
drawn under every question.
"""
import itertools
import math
import re
import sys
import zlib

from support.browser import PRESS, QUESTIONS, open_page, run_checks, set_screen, wait_for

LEAST_DIFFERENCE = 24  # in red, green or blue, out of 255
MOST_TINT = 24  # how far a rule's mark may be from the color of its key, in the same units
SCREENS = [(1280, 800), (320, 568)]

# Each rule comes with how many results it can roll.
CHARTS = [
    (("3d6", 16), ("4d6ro1kh3", 16)),  # the opening chart
    (("20d3", 41), ("20d2kh1%2B3d20-3", 59)),  # the most results that get pairs of bars
    (("20d4", 61), ("1d61", 61)),  # the old rule's slivers are behind tall bars
    (("1d61", 61), ("20d4", 61)),  # the house rule's are in front of them
    (("6d100", 595), ("5d100", 496)),  # on a phone, several results share a pixel
    (("20d30", 581), ("6d100", 595)),  # both rules' slivers are in the same place
    (("-6d100-99", 595), ("6d100%2B99", 595)),  # the widest chart
]

# The small picture of the house rule's last step, under "How it's built".
LAST_STEP = ".house_rule li:last-child .bars i"

# Every bar and every part of a meter is an <i>. The keys say which color is which rule's.
DRAWINGS = ["main i", ".key::before"]

SCROLL_TO = """selector => document.querySelector(selector)
  .scrollIntoView({block: "center", behavior: "instant"})"""

BOXES = """selector => [...document.querySelectorAll(selector.replace("::before", ""))]
  .map(bar => bar.getBoundingClientRect())
  .filter(box => box.height > 0)
  .map(box => [box.left, box.top, box.right, box.bottom])"""

RESTYLE = """rules => {
  const sheet = new CSSStyleSheet()
  sheet.replaceSync(rules)
  document.adoptedStyleSheets = [sheet]
}"""

# `decode` puts a picture on a canvas, where its pixels can be read.
DEFINE_DECODE = """() => {
  window.decode = async png => {
    const bytes = Uint8Array.from(atob(png), letter => letter.charCodeAt(0))
    const image = await createImageBitmap(new Blob([bytes]))
    const canvas = new OffscreenCanvas(image.width, image.height).getContext("2d")
    canvas.drawImage(image, 0, 0)
    return canvas
  }
}"""

# Returns the most that any pixel in each box differs between two pictures.
DIFFERENCES = """async (pictures, boxes) => {
  const [shown, hidden] = await Promise.all(pictures.map(decode))
  return boxes.map(box => {
    const [a, b] = [shown, hidden].map(canvas => canvas.getImageData(...box).data)
    return a.reduce((most, value, at) => Math.max(most, Math.abs(value - b[at])), 0)
  })
}"""

# Returns the results that have a bar for this rule, but no pixel of its key's color above the labels.
UNMARKED = """async (png, side, most_tint) => {
  const canvas = await decode(png), swatch = new OffscreenCanvas(1, 1).getContext("2d")
  const key = getComputedStyle(document.querySelector(`.readout .${side}`), "::before")
  swatch.fillStyle = key.backgroundColor
  swatch.fillRect(0, 0, 1, 1)
  const color = swatch.getImageData(0, 0, 1, 1).data.slice(0, 3)

  const labels = document.querySelector(".tick:not(.wide-only)").getBoundingClientRect()
  const bars = [...document.querySelectorAll(`.bar.${side}`)].filter(bar => bar.offsetHeight > 0)
  return bars.filter(bar => {
    const column = bar.parentElement.getBoundingClientRect()
    // A bar is at least a pixel wide, even where its column isn't.
    const right = Math.max(column.right, bar.getBoundingClientRect().right)
    const left = Math.floor(column.left), width = Math.ceil(right) - left
    const pixels = canvas.getImageData(left, column.top, width, labels.top - column.top).data
    const is_own_color = at => color.every((part, i) => Math.abs(pixels[at + i] - part) <= most_tint)
    return !pixels.some((_, at) => at % 4 == 0 && is_own_color(at))
  }).map(bar => bar.parentElement.dataset.total)
}"""


def inked_shapes(pdf):
    """Counts the shapes in a PDF that are filled with any color but white."""
    count = 0
    for is_packed, stream in re.findall(rb"(/FlateDecode\n)?/Length \d+>> stream\n(.*?)\nendstream", pdf, re.S):
        color, saved = b"0 0 0", []
        for line in (zlib.decompress(stream) if is_packed else stream).splitlines():
            if line == b"q":
                saved.append(color)
            elif line == b"Q" and saved:
                color = saved.pop()
            elif fill := re.search(rb"(\S+ \S+ \S+) rg$", line):
                color = fill[1]
            elif line.endswith(b" scn"):
                color = b"a pattern"
            elif line in (b"f", b"f*") and color != b"1 1 1":
                count += 1
    return count


def open_with_decoder(tab, site, query):
    open_page(tab, site, query)
    tab.run(DEFINE_DECODE)


def with_and_without(tab, selector, capture):
    shown = capture()
    tab.run(RESTYLE, selector + " { visibility: hidden }")
    hidden = capture()
    tab.run(RESTYLE, "")
    return [shown, hidden]


def faintest(tab, selector, boxes):
    """Returns the least difference that any of these bars makes to the picture."""
    pixels = [
        [int(left), int(top), math.ceil(right) - int(left), math.ceil(bottom) - int(top)]
        for left, top, right, bottom in boxes
    ]
    return min(tab.run(DIFFERENCES, with_and_without(tab, selector, tab.picture), pixels))


def printed(tab, selector):
    """Returns how many of these bars put ink on the paper."""
    shown, hidden = map(inked_shapes, with_and_without(tab, selector, tab.printout))
    return shown - hidden


def faint_bars(tab, site):
    """Describes each set of bars that has one too faint to see, or to tell from the other rule's."""
    for (old, old_results), (house, house_results) in CHARTS:
        query = f"?old={old}&house={house}&target=40&tie=win&wanted=50&foe=d6&foe_tie=coin"
        open_with_decoder(tab, site, query)
        tab.run(PRESS, "How it's built")
        wait_for(tab, query, LAST_STEP)
        sets = {".bar.old_rule": old_results, ".bar.house_rule": house_results, LAST_STEP: house_results}
        for (width, height), scheme in itertools.product(SCREENS, ["light", "dark"]):
            set_screen(tab, width, height, scheme)
            for selector, results in sets.items():
                tab.run(SCROLL_TO, selector)
                boxes = tab.run(BOXES, selector)
                if len(boxes) != results:
                    sys.exit(f"{selector} has {len(boxes)} bars, for {results} possible results")
                difference = faintest(tab, selector, boxes)
                if difference < LEAST_DIFFERENCE:
                    yield f"{query}, {width} wide, {scheme}: one of {selector} differs by {difference}"

            tab.run(SCROLL_TO, ".plot")
            picture = tab.picture()
            for side in ["old_rule", "house_rule"]:
                if totals := tab.run(UNMARKED, picture, side, MOST_TINT):
                    yield f"{query}, {width} wide, {scheme}: {len(totals)} results lack {side}'s color"


def dropped_drawings(tab, site):
    """Describes each kind of drawing that's missing in high contrast or on paper."""
    for old, house in [("3d6", "4d6ro1kh3"), ("20d4", "1d61")]:
        query = f"?old={old}&house={house}&target=14&tie=win&wanted=50&foe=4d6&foe_tie=draw"
        open_with_decoder(tab, site, query)
        for question, selector in itertools.product(tab.run(QUESTIONS), DRAWINGS):
            where = f"{old} and {house}, {question}"
            tab.run(PRESS, question)
            for scheme in ["light", "dark"]:
                set_screen(tab, 1280, 1400, scheme, forced_colors="active")
                boxes = tab.run(BOXES, selector)
                difference = faintest(tab, selector, boxes)
                if difference < LEAST_DIFFERENCE:
                    yield f"{where}, {scheme} high contrast: one of {selector} differs by {difference}"

            set_screen(tab, 1280, 1400, "light")
            count = printed(tab, selector)
            if count < len(boxes):
                yield f"{where}: {count} of the {len(boxes)} {selector} are printed"


sys.exit(run_checks(faint_bars, dropped_drawings))
