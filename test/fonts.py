#!/usr/bin/env python3
"""Checks the layout with a larger font in the browser's settings, which a page test can't set."""
import sys
import chromium

HELPERS = """
const all = selector => [...document.querySelectorAll(selector)]
const named = it => it.ariaLabel || it.id || it.textContent.slice(0, 24) || it.className
const overlap = (a, b) => Math.min(a.right, b.right) - Math.max(a.left, b.left) > 0.5
  && Math.min(a.bottom, b.bottom) - Math.max(a.top, b.top) > 0.5
const pairs = items => items.flatMap((a, i) => items.slice(0, i).map(b => [a, b]))

// Each line of text outside the pictures, less the blank space above and below its letters.
function lines_in(root) {
  const found = [], walk = document.createTreeWalker(root, NodeFilter.SHOW_TEXT), range = new Range()
  while (walk.nextNode()) {
    const element = walk.currentNode.parentElement
    if (element.closest("svg") || element.getBoundingClientRect().width <= 1) continue
    range.selectNode(walk.currentNode)
    for (const { x, y, width, height } of range.getClientRects()) {
      found.push({ element, box: new DOMRect(x, y + height * 0.15, width, height * 0.7) })
    }
  }
  return found
}

function is_reachable(control) {
  control.scrollIntoView({ block: "center", behavior: "instant" })
  const { x, y, width, height } = control.getBoundingClientRect()
  return control.contains(document.elementFromPoint(x + width / 2, y + height / 2))
}

function faults(has_to_fit) {
  const page = document.documentElement, root = document.querySelector("dialog") ?? page
  scrollTo({ top: 0, behavior: "instant" })
  const lines = lines_in(root)
  const parts = [...root.querySelectorAll("button, input, #bench, #yard, .frame, .best, .award")]
    .map(element => ({ element, box: element.getBoundingClientRect() })).filter(it => it.box.width)
  const things = [...lines, ...parts], found = []
  for (const [a, b] of pairs(things)) {
    const is_its_own = parts.includes(a) && a.element.contains(b.element)
    if (!is_its_own && overlap(a.box, b.box)) found.push(`${named(a.element)} overlaps ${named(b.element)}`)
  }
  const bottom = root != page ? Infinity : has_to_fit ? innerHeight : page.scrollHeight
  for (const { element, box } of things) {
    const is_out = box.left < 0 || box.right > page.clientWidth || box.bottom > bottom || root == page && box.top < 0
    if (is_out) found.push(`${named(element)} is out of view`)
  }
  if (has_to_fit && page.scrollHeight > innerHeight) found.push("the page scrolls")
  for (const it of [root, ...root.querySelectorAll("[role=tablist], button, .remark")]) {
    if (it.scrollWidth > it.clientWidth) found.push(`${named(it)} is too wide`)
  }
  for (const it of root.querySelectorAll("button:enabled, input")) {
    if (!is_reachable(it)) found.push(`${named(it)} can't be reached`)
  }
  return [...new Set(found)]
}

const sizes = () => all(".remark").map(it => [named(it), parseFloat(getComputedStyle(it).fontSize)])
"""

OPENINGS = {
    "the Regatta": "await find('#go')",
    "the Rooster": "await click('[role=tab]:nth-child(5)')",
    "Commission 3": "await open_commission(3)",
}

# The windows that have to show the whole game, and some that may scroll, for each font.
WHOLE = {
    20: [(1366, 650), (1280, 720), (925, 450), (450, 800)],
    24: [(1366, 650), (1110, 540), (540, 960)],
}
SCROLLING = [(800, 900), (900, 700), (360, 640), (740, 360)]


def faults_in(tab, font, window, has_to_fit):
    tab.resize(*window)
    tab.set_font(16)
    usual = tab.ask("return sizes()")
    tab.set_font(font)
    larger = tab.ask("return sizes()")
    stunted = [f"{name} hasn't grown" for (name, old), (_, new) in zip(usual, larger) if new <= old]
    return stunted + tab.ask(f"return faults({int(has_to_fit)})")


def run_checks(tab):
    cases = [(font, window, True) for font in WHOLE for window in WHOLE[font]]
    cases += [(24, window, False) for window in SCROLLING]
    has_failed = False
    for state, opening in OPENINGS.items():
        tab.open_afresh()
        for steps in [opening, "await toss(290, 0, 0)"]:
            tab.ask(steps)
            for font, window, has_to_fit in cases:
                if faults := faults_in(tab, font, window, has_to_fit):
                    print(f"failed: {state} in {window} with a font of {font}:", "; ".join(faults))
                    has_failed = True
    return has_failed


sys.exit(chromium.with_tab(run_checks, HELPERS))
