"""Opens the built page in Chromium for the scripts in this folder, and reports what they find."""
import functools, http.server, json, os, shutil, signal, subprocess, sys, tempfile, threading

STEPS = """
const drawn = () => new Promise(done => requestAnimationFrame(() => setTimeout(done)))
async function find(selector) {
  while (!document.querySelector(selector)) await drawn()
  return document.querySelector(selector)
}
async function click(selector) { (await find(selector)).click(); await drawn() }
const press = label => click(`[aria-label="${label}"]`)
async function open_commission(number) {
  await find("#go")
  location.hash = number
  await find(".finder")
  await drawn()
}
async function aim(height, reach, spin) {
  for (const [name, value] of [["Height", height], ["Reach", reach], ["Spin", spin]]) {
    const slider = await find(`[aria-label=${name}]`)
    slider.value = value
    slider.dispatchEvent(new Event("input", { bubbles: true }))
    await drawn()
  }
}
async function toss(height, reach, spin) { await aim(height, reach, spin); await click("#go") }
async function toss_for_longest_report() {
  await open_commission(387)
  await press("Lagoon, 2 left"); await toss(245, 55, 1)
  await press("Delft, 2 left"); await toss(275, -28, -195)
}

const all = selector => [...document.querySelectorAll(selector)]
const named = it => it.ariaLabel || it.id || it.textContent.slice(0, 24) || it.className

// Each line of text outside the pictures, less the blank space above and below its letters.
function lines_in(root) {
  const found = [], walk = document.createTreeWalker(root, NodeFilter.SHOW_TEXT), range = new Range()
  while (walk.nextNode()) {
    const element = walk.currentNode.parentElement
    if (element.closest("svg") || element.getBoundingClientRect().width <= 1) continue
    range.selectNode(walk.currentNode)
    for (const { x, y, width, height } of range.getClientRects()) {
      found.push({ element, box: new DOMRect(x, y + height * 0.15, width, height * 0.7) })
    }
  }
  return found
}

// Keeps a screenshot, for `pixels_in` to read.
async function load_picture(png) {
  const image = await createImageBitmap(new Blob([Uint8Array.from(atob(png), it => it.charCodeAt(0))]))
  window.picture = new OffscreenCanvas(image.width, image.height).getContext("2d", { willReadFrequently: true })
  picture.drawImage(image, 0, 0)
}
function pixels_in({ x, y, width, height }) {
  const { data } = picture.getImageData(...[x, y, width, height].map(it => Math.round(it * devicePixelRatio)))
  return Array.from({ length: data.length / 4 }, (_, i) => data.subarray(4 * i, 4 * i + 3))
}

// These are as WCAG defines them.
function luminance(color) {
  const linear = it => it <= 0.04045 ? it / 12.92 : ((it + 0.055) / 1.055) ** 2.4
  return 0.2126 * linear(color[0] / 255) + 0.7152 * linear(color[1] / 255) + 0.0722 * linear(color[2] / 255)
}
const contrast = (a, b) => (Math.max(a, b) + 0.05) / (Math.min(a, b) + 0.05)
"""


class Files(http.server.SimpleHTTPRequestHandler):
    def log_message(self, *_):
        pass


class Tab:
    """Talks to Chromium over its debugging pipe, where a zero byte ends each message."""

    def __init__(self, browser, origin, helpers):
        self.browser, self.origin = browser, origin
        self.session, self.last_id, self.unread = {}, 0, b""
        target = self.call("Target.createTarget", url="about:blank")
        self.session = self.call("Target.attachToTarget", flatten=True, **target)
        self.call("Page.enable")
        self.call("Page.addScriptToEvaluateOnNewDocument", source=STEPS + helpers)
        self.set_media({})

    def call(self, method, **params):
        self.last_id += 1
        request = {"id": self.last_id, "method": method, "params": params, **self.session}
        self.browser.stdin.write(json.dumps(request).encode() + b"\0")
        while (message := self.next_message()).get("id") != self.last_id:
            pass
        return message["result"]

    def next_message(self):
        while b"\0" not in self.unread:
            self.unread += self.browser.stdout.read(65536) or sys.exit("Chromium has gone")
        message, self.unread = self.unread.split(b"\0", 1)
        return json.loads(message)

    def resize(self, width, height, is_touch=False, scale=1):
        """Returns a description of the screen."""
        screen = {"width": width, "height": height, "deviceScaleFactor": scale, "mobile": is_touch}
        self.call("Emulation.setTouchEmulationEnabled", enabled=is_touch)
        self.call("Emulation.setDeviceMetricsOverride", **screen)
        return f"{width} by {height}" + (", by touch" if is_touch else "")

    def set_font(self, pixels):
        """Chooses the font size, as in the browser's settings."""
        self.call("Page.setFontSizes", fontSizes={"standard": pixels})

    def set_media(self, features):
        """Motion is always reduced, so that no check has to wait for it."""
        features = features | {"prefers-reduced-motion": "reduce"}
        self.call("Emulation.setEmulatedMedia", features=[{"name": k, "value": v} for k, v in features.items()])

    def take_picture(self):
        self.ask("await drawn(); document.getAnimations().forEach(it => it.finish())")
        png = self.call("Page.captureScreenshot", optimizeForSpeed=True)["data"]
        self.ask(f"await load_picture('{png}')")

    def open_afresh(self):
        self.call("Storage.clearDataForOrigin", origin=self.origin, storageTypes="local_storage")
        self.call("Page.navigate", url=self.origin)
        while self.next_message().get("method") != "Page.loadEventFired":
            pass

    def run(self, steps):
        script = "(async () => { %s })()" % steps
        return self.call("Runtime.evaluate", expression=script, awaitPromise=True)["result"]

    def ask(self, steps):
        """Returns what the steps do, and ends the script if they throw."""
        answer = self.run("return JSON.stringify(await (async () => { %s })() ?? null)" % steps)
        return json.loads(answer.get("value") or sys.exit(answer["description"]))


def report(results):
    """Prints each check that has faults, and returns whether any did."""
    checked = failed = 0
    for title, faults in results:
        checked += 1
        if faults:
            failed += 1
            print(f"failed: {title}: {'; '.join(faults)}")
    print(f"{failed} of {checked} checks failed")
    return failed > 0


def main(checks, helpers):
    """Gives `checks` a tab whose pages all have these helpers, and exits with 1 if any fails.

    `checks` yields a title and a list of faults for each one.
    """
    signal.signal(signal.SIGALRM, lambda *_: sys.exit("the checks didn't end"))
    signal.alarm(180)
    files = functools.partial(Files, directory=os.environ["SITE"])
    server = http.server.ThreadingHTTPServer(("127.0.0.1", 0), files)
    threading.Thread(target=server.serve_forever, daemon=True).start()
    chromium = os.environ.get("CHROME_PATH") or shutil.which("chromium") or "google-chrome"
    with tempfile.TemporaryDirectory(ignore_cleanup_errors=True) as profile:
        flags = ["--headless", "--remote-debugging-pipe", "--user-data-dir=" + profile]
        if os.geteuid() == 0:
            flags.append("--no-sandbox")  # Chromium won't start as root without this.

        # Chromium reads commands from descriptor 3, answers on 4, and quits once 3 is closed.
        command = ["sh", "-c", 'exec "$@" 3<&0 4>&1 </dev/null >/dev/null 2>&1', "sh", chromium, *flags]
        with subprocess.Popen(command, 0, stdin=subprocess.PIPE, stdout=subprocess.PIPE) as browser:
            has_failed = report(checks(Tab(browser, f"http://127.0.0.1:{server.server_port}", helpers)))
    sys.exit(int(has_failed))
