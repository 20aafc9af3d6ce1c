#!/usr/bin/env python3
"""Checks the built page in Chromium, for what a page test can't hear or see."""
import functools, http.server, json, os, shutil, signal, subprocess, sys, tempfile, threading

# The page gets an audio context whose clock stands still, so every note is still to come when a
# step is taken. `is_heard` then plays them all, and no check depends on the machine's speed.
HELPERS = """
window.AudioContext = function () { return window.audio = new OfflineAudioContext(1, 176400, 44100) }
async function is_heard() {
  return !!window.audio && (await audio.startRendering()).getChannelData(0).some(it => it != 0)
}
const drawn = () => new Promise(done => requestAnimationFrame(() => setTimeout(done)))
async function find(selector) {
  while (!document.querySelector(selector)) await drawn()
  return document.querySelector(selector)
}
async function click(selector) { (await find(selector)).click(); await drawn() }
const press = label => click(`[aria-label="${label}"]`)
function are_clipped() {
  const clipped = [...document.querySelectorAll("[clip-path]")]
  const in_force = it => getComputedStyle(it).clipPath.replaceAll('"', "")
  return clipped.length > 0 && clipped.every(it => in_force(it) == it.getAttribute("clip-path"))
}
function has_text_of(selector, pixels) {
  const found = [...document.querySelectorAll(selector)]
  return found.length > 0 && found.every(it => parseFloat(getComputedStyle(it).fontSize) >= pixels)
}
async function start_over() { await press("Start over"); await click("dialog .danger") }
async function mute_in_another_tab() {
  const other = document.body.appendChild(document.createElement("iframe"))
  other.contentWindow.localStorage.setItem("is_muted", "true")
  await find('[aria-label="Turn sound on"]')
  await drawn()
}
// Saves three stars, a showing and a game of the hardest tosses for every commission.
function save_all_commissions() {
  const other = document.body.appendChild(document.createElement("iframe")).contentWindow.localStorage
  const numbers = Array.from({ length: 999 }, (_, i) => i + 1)
  const each = value => Object.fromEntries(numbers.map(n => [`commission ${n}`, value(n)]))
  const piles = [[0, 0, 1, 1, 2, 2], [0, 0, 0], [0, 0, 1, 1]]
  const tosses = n => piles[n % 3].map(pile => ({ pile, toss: { height: 299, reach: -10, spin: -360 } }))
  other.setItem("under_way", JSON.stringify({ broken: each(tosses) }))
  other.setItem("shown_how", JSON.stringify(numbers))
  other.setItem("record", JSON.stringify({ stars: each(() => 3) }))
}
async function toss(height, reach, spin) {
  for (const [name, value] of [["Height", height], ["Reach", reach], ["Spin", spin]]) {
    const slider = await find(`[aria-label=${name}]`)
    slider.value = value
    slider.dispatchEvent(new Event("input", { bubbles: true }))
    await drawn()
  }
  await click("#go")
}
async function finish_regatta() { await toss(125, -25, -50); await find(".ending") }
"""

# Each of these is run on a new page, and has to return true.
CHECKS = {
    "a toss is heard": "await finish_regatta(); return await is_heard()",
    "muting silences the toss that's under way":
        "await finish_regatta(); await press('Turn sound off'); return !await is_heard()",
    "so does muting in another tab":
        "await finish_regatta(); await mute_in_another_tab(); return !await is_heard()",
    "so does starting over":
        "await finish_regatta(); await start_over(); return !await is_heard()",
    "so does going on to another mosaic":
        "await finish_regatta(); await click('.ending .primary'); return !await is_heard()",
    "a toss that starts muted is silent":
        "await press('Turn sound off'); await finish_regatta(); return !await is_heard()",
    "the next toss is heard once the sound is back on":
        """await finish_regatta(); await press('Turn sound off'); await start_over()
        await press('Turn sound on'); await finish_regatta(); return await is_heard()""",
    "no style turns off the clip of a plate, a shard or a nip":
        """await find('#go'); const at_start = are_clipped()
        await finish_regatta(); return at_start && are_clipped()""",
    "a commission with the most gaps opens when all 999 have games saved":
        """const total = await find('.total'); save_all_commissions()
        while (total.textContent != '2997') await drawn()
        location.hash = 453; await find('.ending')
        return document.querySelectorAll('.gap').length == 12""",
}

# These are run in each of these windows, with a mouse and then with a touch screen.
SCREENS = [(360, 640), (390, 664), (740, 360), (844, 390), (768, 1024)]
IS_LEGIBLE = """await find('#go')
    const labels = matchMedia('(pointer: coarse)').matches ? 16 : 14
    return has_text_of('.remark', 15.2) && has_text_of('label span', labels)"""

# A squeezed remark keeps its box clear of the arc, while its last line spills out of that box.
HOLDS_LONGEST_REPORT = """await find('#go'); location.hash = 453
    await press('Ivy, 2 left'); await toss(225, -24, -101)
    await press('Picnic, 2 left'); await toss(225, 51, -71)
    await press('Marigold, 2 left'); await toss(175, 2, 35)
    const remark = await find('.remark')
    return remark.textContent.length == 124 && remark.scrollHeight <= remark.clientHeight"""


class Files(http.server.SimpleHTTPRequestHandler):
    def log_message(self, *_):
        pass


class Tab:
    """Talks to Chromium over its debugging pipe, where a zero byte ends each message."""

    def __init__(self, browser):
        self.browser, self.session, self.last_id, self.unread = browser, {}, 0, b""
        target = self.call("Target.createTarget", url="about:blank")
        self.session = self.call("Target.attachToTarget", flatten=True, **target)

    def call(self, method, **params):
        self.last_id += 1
        request = {"id": self.last_id, "method": method, "params": params, **self.session}
        self.browser.stdin.write(json.dumps(request).encode() + b"\0")
        while (message := self.next_message()).get("id") != self.last_id:
            pass
        return message["result"]

    def next_message(self):
        while b"\0" not in self.unread:
            self.unread += self.browser.stdout.read(65536) or sys.exit("Chromium has gone")
        message, self.unread = self.unread.split(b"\0", 1)
        return json.loads(message)

    def open_afresh(self, origin):
        self.call("Storage.clearDataForOrigin", origin=origin, storageTypes="local_storage")
        self.call("Page.navigate", url=origin)
        while self.next_message().get("method") != "Page.loadEventFired":
            pass

    def run(self, steps):
        script = "(async () => { %s })()" % steps
        return self.call("Runtime.evaluate", expression=script, awaitPromise=True)["result"]


def fails(tab, origin, title, steps):
    tab.open_afresh(origin)
    result = tab.run(steps)
    has_failed = result.get("value") is not True
    if has_failed:
        print("failed:", title, result.get("description", ""))
    return has_failed


def run_checks(tab, origin):
    tab.call("Page.enable")
    tab.call("Page.addScriptToEvaluateOnNewDocument", source=HELPERS)
    less_motion = {"name": "prefers-reduced-motion", "value": "reduce"}
    tab.call("Emulation.setEmulatedMedia", features=[less_motion])
    failures = sum(fails(tab, origin, title, steps) for title, steps in CHECKS.items())
    for is_touch in [False, True]:
        tab.call("Emulation.setTouchEmulationEnabled", enabled=is_touch)
        for width, height in SCREENS:
            screen = {"width": width, "height": height, "deviceScaleFactor": 1, "mobile": is_touch}
            tab.call("Emulation.setDeviceMetricsOverride", **screen)
            failures += fails(tab, origin, f"the words are large enough on {screen}", IS_LEGIBLE)
            failures += fails(tab, origin, f"a long report has room on {screen}", HOLDS_LONGEST_REPORT)
    return failures


def main():
    signal.signal(signal.SIGALRM, lambda *_: sys.exit("the checks didn't end"))
    signal.alarm(180)
    files = functools.partial(Files, directory=os.environ["SITE"])
    server = http.server.ThreadingHTTPServer(("127.0.0.1", 0), files)
    threading.Thread(target=server.serve_forever, daemon=True).start()
    chromium = os.environ.get("CHROME_PATH") or shutil.which("chromium") or "google-chrome"
    with tempfile.TemporaryDirectory(ignore_cleanup_errors=True) as profile:
        flags = ["--headless", "--remote-debugging-pipe", "--user-data-dir=" + profile]
        if os.geteuid() == 0:
            flags.append("--no-sandbox")  # Chromium won't start as root without this.

        # Chromium reads commands from descriptor 3, answers on 4, and quits once 3 is closed.
        command = ["sh", "-c", 'exec "$@" 3<&0 4>&1 </dev/null >/dev/null 2>&1', "sh", chromium, *flags]
        with subprocess.Popen(command, 0, stdin=subprocess.PIPE, stdout=subprocess.PIPE) as browser:
            return run_checks(Tab(browser), f"http://127.0.0.1:{server.server_port}")


sys.exit(main())
