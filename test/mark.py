#!/usr/bin/env python3
"""Checks in pixels that the blue mark and the gaps' numbers on a plate can be seen together."""
import random
import chromium

HELPERS = """
// The square inside each number's disc, and the shades of its pixels.
const numbers = () => new Map(all("#bench .tag").map(tag => {
  const { x, y, width } = tag.querySelector("circle").getBoundingClientRect()
  const square = new DOMRect(x + 0.2 * width, y + 0.2 * width, 0.6 * width, 0.6 * width)
  return [tag.textContent, pixels_in(square).map(luminance)]
}))

// `bare` has the numbers with no mark near them, and so tells the figures from their discs.
const illegible = () => [...numbers()].flatMap(([number, shades]) => {
  const figure = shades.filter((_, i) => bare.get(number)[i] > 0.9)
  const disc = shades.filter((_, i) => bare.get(number)[i] < 0.02)
  const is_clear = figure.length > 20 && Math.min(...figure) + 0.05 >= 4.5 * (Math.max(...disc) + 0.05)
  return is_clear ? [] : [`${number} can't be read`]
})

// The mark has to show at its middle and at the end of each arm, and the last strike at its rim.
function unseen() {
  const shows = (element, x, y) => {
    const at = new DOMPoint(x, y).matrixTransform(element.getScreenCTM())
    return pixels_in(new DOMRect(at.x - 3, at.y - 3, 6, 6)).some(([red, , blue]) => blue - red > 25)
  }
  const mark = document.querySelector(".starts")
  const ends = mark.getAttribute("d").split(/[ML]/).slice(1).map(pair => pair.match(/-?[0-9.]+/g).map(Number))
  const rim_shows = dot => [[44, 0], [0, 44], [-44, 0], [0, -44]]
    .some(([x, y]) => shows(dot, dot.cx.baseVal.value + x, dot.cy.baseVal.value + y))
  return [
    ...ends.filter(end => !shows(mark, ...end)).map(end => `the mark is hidden at ${end}`),
    ...all(".last-strike").filter(dot => !rim_shows(dot)).map(_ => "the last strike is hidden"),
  ]
}

// Aims at a spot that's this far from the middle of the nth number.
function aim_near(nth, height, right, down) {
  const { e, f } = all("#bench .tag").at(nth).transform.baseVal[0].matrix, x = e + right, y = f + down
  const seconds = 2 * Math.sqrt(2 * height / 981), degrees = Math.atan2(y, x) * 180 / Math.PI
  return aim(height, -Math.round(Math.hypot(x, y) / 10), Math.round(-degrees / seconds))
}
"""


def study_numbers(tab, number):
    tab.open_afresh()
    tab.ask(f"await open_commission({number}); await aim(220, 110, 0)")
    tab.take_picture()
    tab.ask("window.bare = numbers()")


def faults_in_picture(tab):
    tab.take_picture()
    return tab.ask("return [...illegible(), ...unseen()]")


def checks(tab):
    tab.resize(1100, 650, scale=2)
    draw = random.Random(1)
    for number in [915, 783, *draw.sample(range(1, 1000), 3)]:
        study_numbers(tab, number)
        tab.ask("await aim(220, -50, 0)")
        yield f"Commission {number}, as it opens", faults_in_picture(tab)
        for nth in range(3):
            for right, down in [(0, 0), (draw.randint(-200, 200), draw.randint(-200, 200))]:
                steps = f"await aim_near({nth}, {draw.randint(50, 299)}, {right}, {down})"
                tab.ask(steps)
                yield f"Commission {number}, after {steps}", faults_in_picture(tab)

        # The lowest toss is too soft to fill the gap, and leaves its dot on the number.
        tab.ask("await aim_near(0, 50, 0, 0); await click('#go'); await click('#go'); await aim(220, 110, 0)")
        yield f"Commission {number}, with the last strike on a number", faults_in_picture(tab)


chromium.main(checks, HELPERS)
