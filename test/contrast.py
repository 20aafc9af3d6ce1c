#!/usr/bin/env python3
"""Checks the page's pixels with forced colors, which a page test can't turn on."""
import chromium

HELPERS = """
function commonest(values) {
  const counts = new Map()
  for (const it of values) counts.set(it, (counts.get(it) ?? 0) + 1)
  return [...counts].reduce((best, it) => it[1] > best[1] ? it : best)[0]
}
const shades_in = box => pixels_in(box).map(luminance)
const ground_of = element => commonest(shades_in(element.getBoundingClientRect()))

// The contrast between what's behind some letters and the most distinct part of them.
function contrast_in(box) {
  const shades = shades_in(box), ground = commonest(shades)
  return shades.reduce((most, it) => Math.max(most, contrast(it, ground)), 1)
}

function faint_text() {
  const root = document.querySelector("dialog") ?? document.body
  const inner_box = element => {
    const { x, y, width, height } = element.getBoundingClientRect(), edge = element.matches("input") ? 6 : 0
    return { element: element.closest("[aria-label]"), box: new DOMRect(x + edge, y + edge, width - 2 * edge, height - 2 * edge) }
  }
  const others = [...root.querySelectorAll(".stars svg, .finder input")].map(inner_box)
  return [...lines_in(root), ...others]
    .filter(it => it.box.width > 5 && !it.element.closest(":disabled") && contrast_in(it.box) < 4.5)
    .map(it => `${named(it.element)} has a contrast of ${contrast_in(it.box).toFixed(1)}`)
}

function unclear_choices() {
  if (document.querySelector("dialog")) return []
  const is_clear = (chosen, others) => all(others)
    .every(other => other == chosen || contrast(ground_of(chosen), ground_of(other)) >= 3)
  const piles = all("[aria-pressed=true]").filter(it => !is_clear(it, ".pile"))
  const tabs = all("[aria-selected=true]").filter(it => !is_clear(it, "[role=tab]"))
  return [...piles, ...tabs].map(it => `${named(it)} doesn't look chosen`)
}

// A patch from the middle of each picture.
const patches = () => all("#yard, #bench, #mosaic, .pile svg").map(it => {
  const { x, y, width, height } = it.getBoundingClientRect()
  return pixels_in(new DOMRect(x + 0.45 * width, y + 0.45 * height, 0.1 * width, 0.1 * height))
})
const mean_color = pixels => [0, 1, 2].map(i => pixels.reduce((sum, it) => sum + it[i], 0) / pixels.length)
"""

# Each of these follows on from the one before.
STATES = {
    "Commission 3": "await open_commission(3)",
    "its Ivy pile": "await press('Ivy, 2 left')",
    "a refusal": "await click('.finder input + button')",
    "a pile that's just used up": "await toss(220, -50, 0); await toss(221, -50, 0)",
    "a game that's lost": "while (!all('.ending').length) await toss(220, -50, 0)",
    "a question": "await click('.ending button:last-child'); await find('dialog')",
    "the Regatta": "await click('dialog .danger'); await click('[role=tab]')",
    "a game that's won": "await toss(125, -25, -50)",
    "the help": "await press('How to play')",
}


def force(tab, pseudo_classes):
    """Has every control look as if it were under the pointer, say."""
    root = tab.call("DOM.getDocument")["root"]["nodeId"]
    for node in tab.call("DOM.querySelectorAll", nodeId=root, selector="button, input")["nodeIds"]:
        tab.call("CSS.forcePseudoState", nodeId=node, forcedPseudoClasses=pseudo_classes)


def checks_of_text(tab, theme):
    tab.open_afresh()
    for state, steps in STATES.items():
        tab.ask(steps)
        for pseudo_classes in [[], ["hover", "focus-visible"]]:
            force(tab, pseudo_classes)
            tab.take_picture()
            title = ", ".join([f"in a {theme} theme", state, *pseudo_classes])
            yield title, tab.ask("return [...faint_text(), ...unclear_choices()]")
        force(tab, [])


def colors_of_pictures(tab):
    tab.open_afresh()
    tab.ask("await open_commission(3)")
    tab.take_picture()
    return [it for color in tab.ask("return patches().map(mean_color)") for it in color]


def checks(tab):
    tab.call("DOM.enable")
    tab.call("CSS.enable")
    tab.resize(1100, 650, scale=2)
    usual_colors = colors_of_pictures(tab)
    for theme in ["light", "dark"]:
        tab.set_media({"forced-colors": "active", "prefers-color-scheme": theme})
        yield from checks_of_text(tab, theme)
        colors = zip(usual_colors, colors_of_pictures(tab))
        changes = [f"{old:.0f} has become {new:.0f}" for old, new in colors if abs(old - new) > 2]
        yield f"in a {theme} theme, the pictures keep their colors", changes


chromium.main(checks, HELPERS)
