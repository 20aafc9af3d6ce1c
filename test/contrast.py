#!/usr/bin/env python3
"""Checks the page's pixels with forced colors, which a page test can't turn on."""
import sys
import chromium

HELPERS = """
function commonest(values) {
  const counts = new Map()
  for (const it of values) counts.set(it, (counts.get(it) ?? 0) + 1)
  return [...counts].reduce((best, it) => it[1] > best[1] ? it : best)[0]
}
const shades_in = box => pixels_in(box).map(luminance)
const ground_of = element => commonest(shades_in(element.getBoundingClientRect()))

// The contrast between what's behind some letters and the most distinct part of them.
function contrast_in(box) {
  const shades = shades_in(box), ground = commonest(shades)
  return shades.reduce((most, it) => Math.max(most, contrast(it, ground)), 1)
}

function faint_text() {
  const lines = all(".pile, .total").flatMap(lines_in)
  return lines.filter(it => contrast_in(it.box) < 4.5)
    .map(it => `${named(it.element)} has a contrast of ${contrast_in(it.box).toFixed(1)}`)
}

function unclear_choices() {
  const is_clear = (chosen, others) => all(others)
    .every(other => other == chosen || contrast(ground_of(chosen), ground_of(other)) >= 3)
  const piles = all("[aria-pressed=true]").filter(it => !is_clear(it, ".pile"))
  const tabs = all("[aria-selected=true]").filter(it => !is_clear(it, "[role=tab]"))
  return [...piles, ...tabs].map(it => `${named(it)} doesn't look chosen`)
}
"""

# Each of these follows on from the one before.
STATES = {
    "Commission 3": "await open_commission(3)",
    "its Ivy pile": "await press('Ivy, 2 left')",
}


def run_checks(tab):
    failures = 0
    tab.resize(1366, 650, scale=2)
    for theme in ["light", "dark"]:
        tab.set_media({"forced-colors": "active", "prefers-color-scheme": theme})
        tab.open_afresh()
        for state, steps in STATES.items():
            tab.ask(steps)
            tab.take_picture()
            if faults := tab.ask("return [...faint_text(), ...unclear_choices()]"):
                print(f"failed: {state}, in a {theme} theme:", "; ".join(faults))
                failures += 1
    return failures


sys.exit(chromium.with_tab(run_checks, HELPERS))
