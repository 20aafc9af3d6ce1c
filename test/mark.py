#!/usr/bin/env python3
"""Checks in pixels that the blue mark and the gaps' numbers on a plate can be seen together."""
import sys
import chromium

HELPERS = """
// The square inside each number's disc, and the shades of its pixels.
const numbers = () => new Map(all("#bench .tag").map(tag => {
  const { x, y, width } = tag.querySelector("circle").getBoundingClientRect()
  const square = new DOMRect(x + 0.2 * width, y + 0.2 * width, 0.6 * width, 0.6 * width)
  return [tag.textContent, pixels_in(square).map(luminance)]
}))

// `bare` has the numbers with no mark near them, and so tells the figures from their discs.
const illegible = () => [...numbers()].flatMap(([number, shades]) => {
  const figure = shades.filter((_, i) => bare.get(number)[i] > 0.9)
  const disc = shades.filter((_, i) => bare.get(number)[i] < 0.02)
  const is_clear = figure.length > 20 && Math.min(...figure) + 0.05 >= 4.5 * (Math.max(...disc) + 0.05)
  return is_clear ? [] : [`${number} can't be read`]
})
"""


def study_numbers(tab, number):
    tab.open_afresh()
    tab.ask(f"await open_commission({number}); await aim(220, 110, 0)")
    tab.take_picture()
    tab.ask("window.bare = numbers()")


def fails(tab, title):
    tab.take_picture()
    faults = tab.ask("return illegible()")
    if faults:
        print(f"failed: {title}:", "; ".join(faults))
    return bool(faults)


def run_checks(tab):
    failures = 0
    tab.resize(1100, 650, scale=2)
    for number in [915, 783]:
        study_numbers(tab, number)
        tab.ask("await aim(220, -50, 0)")
        failures += fails(tab, f"Commission {number}, as it opens")
    return failures


sys.exit(chromium.with_tab(run_checks, HELPERS))
