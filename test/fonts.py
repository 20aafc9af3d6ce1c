#!/usr/bin/env python3
"""Checks the layout with a larger font in the browser's settings, which a page test can't set."""
import math, random
import chromium

HELPERS = """
const overlap = (a, b) => Math.min(a.right, b.right) - Math.max(a.left, b.left) > 0.5
  && Math.min(a.bottom, b.bottom) - Math.max(a.top, b.top) > 0.5
const pairs = items => items.flatMap((a, i) => items.slice(0, i).map(b => [a, b]))
const scrolls = () => document.documentElement.scrollHeight > innerHeight

function is_reachable(control) {
  control.scrollIntoView({ block: "center", behavior: "instant" })
  const { x, y, width, height } = control.getBoundingClientRect()
  return control.contains(document.elementFromPoint(x + width / 2, y + height / 2))
}

function faults(has_to_fit) {
  const page = document.documentElement, root = document.querySelector("dialog") ?? page
  scrollTo({ top: 0, behavior: "instant" })
  const lines = lines_in(root)
  const parts = [...root.querySelectorAll("button, input, #bench, #yard, .frame, .best, .award")]
    .map(element => ({ element, box: element.getBoundingClientRect() })).filter(it => it.box.width)
  const things = [...lines, ...parts], found = []
  for (const [a, b] of pairs(things)) {
    const is_its_own = parts.includes(a) && a.element.contains(b.element)
    if (!is_its_own && overlap(a.box, b.box)) found.push(`${named(a.element)} overlaps ${named(b.element)}`)
  }
  const bottom = root != page ? Infinity : has_to_fit ? innerHeight : page.scrollHeight
  for (const { element, box } of things) {
    const is_out = box.left < 0 || box.right > page.clientWidth || box.bottom > bottom || root == page && box.top < 0
    if (is_out) found.push(`${named(element)} is out of view`)
  }
  if (has_to_fit && scrolls()) found.push("the page scrolls")
  for (const it of [root, ...root.querySelectorAll("[role=tablist], button, .remark")]) {
    if (it.scrollWidth > it.clientWidth) found.push(`${named(it)} is too wide`)
  }
  for (const it of root.querySelectorAll("button:enabled, input")) {
    if (!is_reachable(it)) found.push(`${named(it)} can't be reached`)
  }
  return [...new Set(found)]
}

const size_of = element => parseFloat(getComputedStyle(element).fontSize)
const sizes = () => all("h1, h2, p, button, small, span, dd").filter(it => it.textContent)
  .map(it => [named(it), size_of(it), it.matches(".remark")])
"""

OPENINGS = {
    "the Regatta": "await find('#go')",
    "the Rooster": "await click('[role=tab]:nth-child(5)')",
    "Commission 3": "await open_commission(3)",
}
PLAIN = OPENINGS | {f"{name}, after a toss": f"{it}; await toss(290, 0, 0)" for name, it in OPENINGS.items()}

# These have the most to show, of each kind.
OUT_OF_PLATES = "await open_commission(999); while (!all('.ending').length) await toss(220, -50, 0)"
CROWDED = {
    "the longest brief and reading": "await aim(220, -50, -360)",
    "the longest report": "await toss_for_longest_report()",
    "a refusal": "await open_commission(999); await aim(220, -110, -360); await click('.finder input + button')",
    "a finished mosaic": "await toss(125, -25, -50)",
    "a commission that's out of plates": OUT_OF_PLATES,
    "a question": OUT_OF_PLATES + "; await click('.ending button:last-child'); await find('dialog')",
    "the help": "await press('How to play')",
}

# A case is a font, a width, a height, and whether it's a touch screen.
LISTED = [(20, *it, False) for it in [(1366, 650), (1280, 720), (925, 450), (450, 800)]] + [
    (24, *it, False)
    for it in [(1366, 650), (1110, 540), (540, 960), (800, 900), (900, 700), (360, 640), (740, 360)]
]

# On Commission 3 with a mouse, a font and a window give these sizes of its title, its remark and a pile's name.
WORD_SIZES = {
    (16, 1366, 650): [21.6, 17.28, 13.12],
    (17, 1366, 650): [22, 17.5, 14],
    (16, 383, 680): [17.6, 15.2, 12],
    (17, 383, 680): [18.7, 16.15, 12.75],
}

# The tightest windows of each layout, with a font of 16 pixels.
TIGHTEST = [(360, 640), (521, 860), (740, 360), (740, 440), (860, 860), (861, 640), (861, 701)]


def drawn_cases(draw):
    for font in [17, draw.randint(18, 23), 24]:
        scaled = lambda window: [math.ceil(side * font / 16) for side in window]
        windows = [(360, 640), (740, 360), scaled((360, 640)), scaled((740, 360))]
        windows += [scaled(draw.choice(TIGHTEST)), draw.choice(TIGHTEST)]
        windows += [(draw.randint(360, 740), draw.randint(640, 1100))]
        windows += [(draw.randint(740, 1500), draw.randint(360, 1100))]
        for window in windows:
            yield font, *window, draw.random() < 0.5


def has_to_fit(font, width, height):
    return any(16 * width >= font * w and 16 * height >= font * h for w, h in [(360, 640), (740, 360)])


def faults_with(tab, font, must_fit):
    tab.set_font(16)
    usual = tab.ask("return sizes()")
    tab.set_font(font)
    faults = [
        f"{name} has gone from {old} to {new} pixels"
        for (name, old, _), (_, new, is_remark) in zip(usual, tab.ask("return sizes()"))
        if new < old or (is_remark and new == old)
    ]
    return faults + tab.ask(f"return faults({int(must_fit)})")


def faults_in_word_sizes(tab, font, expected):
    tab.set_font(font)
    found = tab.ask("return ['.maker-area h2', '.remark', '.pile span'].map(it => size_of(all(it)[0]))")
    faults = [f"{new} pixels should be {right}" for new, right in zip(found, expected) if new != right]
    return faults + tab.ask("return scrolls() ? ['the page scrolls'] : []")


def checks(tab):
    tab.open_afresh()
    tab.ask("await open_commission(3)")
    for (font, width, height), expected in WORD_SIZES.items():
        screen = tab.resize(width, height)
        yield f"the words' sizes, in {screen}, with a font of {font}", faults_in_word_sizes(tab, font, expected)

    draw = random.Random(1)
    for state, steps in (PLAIN | CROWDED).items():
        tab.open_afresh()
        tab.ask(steps)
        for font, width, height, is_touch in LISTED if state in PLAIN else drawn_cases(draw):
            screen = tab.resize(width, height, is_touch)
            faults = faults_with(tab, font, has_to_fit(font, width, height))
            yield f"{state}, in {screen}, with a font of {font}", faults


chromium.main(checks, HELPERS)
