#!/usr/bin/env python3
"""Checks the built page in Chromium, for what a page test can't hear or see."""
import chromium

# The page gets an audio context whose clock stands still, so every note is still to come when a
# step is taken. `is_heard` then plays them all, and no check depends on the machine's speed.
HELPERS = """
window.AudioContext = function () { return window.audio = new OfflineAudioContext(1, 176400, 44100) }
async function is_heard() {
  return !!window.audio && (await audio.startRendering()).getChannelData(0).some(it => it != 0)
}
function are_clipped() {
  const clipped = [...document.querySelectorAll("[clip-path]")]
  const in_force = it => getComputedStyle(it).clipPath.replaceAll('"', "")
  return clipped.length > 0 && clipped.every(it => in_force(it) == it.getAttribute("clip-path"))
}
function has_text_of(selector, pixels) {
  const found = [...document.querySelectorAll(selector)]
  return found.length > 0 && found.every(it => parseFloat(getComputedStyle(it).fontSize) >= pixels)
}
async function start_over() { await press("Start over"); await click("dialog .danger") }
async function mute_in_another_tab() {
  const other = document.body.appendChild(document.createElement("iframe"))
  other.contentWindow.localStorage.setItem("is_muted", "true")
  await find('[aria-label="Turn sound on"]')
  await drawn()
}
// Saves three stars, a showing and a game of the hardest tosses for every commission.
function save_all_commissions() {
  const other = document.body.appendChild(document.createElement("iframe")).contentWindow.localStorage
  const numbers = Array.from({ length: 999 }, (_, i) => i + 1)
  const each = value => Object.fromEntries(numbers.map(n => [`commission ${n}`, value(n)]))
  const piles = [[0, 0, 1, 1, 2, 2], [0, 0, 0], [0, 0, 1, 1]]
  const tosses = n => piles[n % 3].map(pile => ({ pile, toss: { height: 299, reach: -10, spin: -360 } }))
  other.setItem("under_way", JSON.stringify({ broken: each(tosses) }))
  other.setItem("shown_how", JSON.stringify(numbers))
  other.setItem("record", JSON.stringify({ stars: each(() => 3) }))
}
async function toss_for_long_report() {
  await open_commission(453)
  await press("Ivy, 2 left"); await toss(225, -24, -101)
  await press("Picnic, 2 left"); await toss(225, 51, -71)
  await press("Marigold, 2 left"); await toss(175, 2, 35)
}
async function finish_regatta() { await toss(125, -25, -50); await find(".ending") }
"""

# Each of these is run on a new page, and has to return true.
CHECKS = {
    "a toss is heard": "await finish_regatta(); return await is_heard()",
    "muting silences the toss that's under way":
        "await finish_regatta(); await press('Turn sound off'); return !await is_heard()",
    "muting in another tab silences a toss":
        "await finish_regatta(); await mute_in_another_tab(); return !await is_heard()",
    "starting over silences a toss":
        "await finish_regatta(); await start_over(); return !await is_heard()",
    "going on to another mosaic silences a toss":
        "await finish_regatta(); await click('.ending .primary'); return !await is_heard()",
    "a toss that starts muted is silent":
        "await press('Turn sound off'); await finish_regatta(); return !await is_heard()",
    "the next toss is heard once the sound is back on":
        """await finish_regatta(); await press('Turn sound off'); await start_over()
        await press('Turn sound on'); await finish_regatta(); return await is_heard()""",
    "no style turns off the clip of a plate, a shard or a nip":
        """await find('#go'); const at_start = are_clipped()
        await finish_regatta(); return at_start && are_clipped()""",
    "a commission with the most gaps opens when all 999 have games saved":
        """const total = await find('.total'); save_all_commissions()
        while (total.textContent != '2997') await drawn()
        location.hash = 453; await find('.ending')
        return document.querySelectorAll('.gap').length == 12""",
}

# These are run in each of these windows, with a mouse and then with a touch screen.
SCREENS = [(360, 640), (390, 664), (740, 360), (844, 390), (768, 1024)]
IS_LEGIBLE = """await find('#go')
    const labels = matchMedia('(pointer: coarse)').matches ? 16 : 14
    return has_text_of('.remark', 15.2) && has_text_of('label span', labels)"""

# A squeezed remark keeps its box clear of the arc, while its last line spills out of that box.
HOLDS_REPORT = """await %s()
    const remark = await find('.remark')
    return remark.textContent.length == %d && remark.scrollHeight <= remark.clientHeight"""
REPORTS = [("toss_for_long_report", 124), ("toss_for_longest_report", 127)]


def faults_in(tab, steps):
    tab.open_afresh()
    result = tab.run(steps)
    return [] if result.get("value") is True else [result.get("description", "it isn't so")]


def checks(tab):
    for title, steps in CHECKS.items():
        yield title, faults_in(tab, steps)
    for is_touch in [False, True]:
        for width, height in SCREENS:
            screen = tab.resize(width, height, is_touch)
            yield f"the words are large enough on {screen}", faults_in(tab, IS_LEGIBLE)
            for report in REPORTS:
                yield f"{report} has room on {screen}", faults_in(tab, HOLDS_REPORT % report)


chromium.main(checks, HELPERS)
