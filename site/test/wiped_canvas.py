#!/usr/bin/env python3
"""Checks that the table and its marks come back after the browser wipes a canvas.

A page test can't make that happen, so this drives Chromium by its debugging pipe.
"""
import functools, http.server, json, os, shutil, signal, subprocess, sys, tempfile, threading

HELPERS = """
const frames = async count => { while (count--) await new Promise(requestAnimationFrame) }
const until = async condition => { while (!condition()) await frames(1) }
const shows = text => document.body?.innerText.includes(text)

let restorations = 0
addEventListener("contextrestored", () => restorations++, true)

// These are the pens of all the page's canvases, whether or not they're in sight.
const pens = []
const { getContext } = HTMLCanvasElement.prototype
HTMLCanvasElement.prototype.getContext = function (...options) {
  const pen = getContext.apply(this, options)
  pens.push(pen)
  return pen
}

// This is what the HTML standard has a browser do to a canvas whose memory it has lost.
function wipe(pen) {
  pen.reset()
  for (const name of ["contextlost", "contextrestored"]) pen.canvas.dispatchEvent(new Event(name))
}

function thumbnail() {
  const pen = new OffscreenCanvas(200, 200).getContext("2d")
  pen.drawImage(document.querySelector("canvas"), 0, 0, 200, 200)
  return pen.getImageData(0, 0, 200, 200).data
}

const looksLike = picture => thumbnail().every((byte, i) => Math.abs(byte - picture[i]) <= 16)

// The ball and the sun glide on for a moment after a roll.
async function steadyPicture() {
  for (;;) {
    const picture = thumbnail()
    await frames(30)
    if (String(picture) == String(thumbnail())) return picture
  }
}

async function comesBack(picture) {
  for (let tries = 0; tries < 30; tries++) {
    await frames(10)
    if (looksLike(picture)) return true
  }
  return false
}
"""


class Site(http.server.SimpleHTTPRequestHandler):
    def log_message(self, *_):
        pass


class Browser:
    def __init__(self, profile):
        names = [os.environ.get("CHROME"), os.environ.get("CHROME_PATH"),
                 "chromium", "chromium-browser", "google-chrome", "chrome-headless-shell"]
        program = next((name for name in names if name and shutil.which(name)), None)
        command = [program or sys.exit("This needs Chromium."), "--headless",
                   "--disable-background-networking", "--remote-debugging-pipe",
                   "--window-size=1280,900", f"--user-data-dir={profile}"]

        # Chromium won't start its sandbox as root.
        if os.geteuid() == 0 or os.environ.get("STET_NO_BROWSER_SANDBOX"):
            command.append("--no-sandbox")

        # It takes commands on descriptor 3, and answers on 4.
        self.process = subprocess.Popen(
            ["sh", "-c", 'exec "$@" 3<&0 4>&1 >/dev/null 2>&1', "sh", *command],
            stdin=subprocess.PIPE, stdout=subprocess.PIPE)
        self.session = {}

    def call(self, method, **params):
        session = {} if method.startswith("Browser.") else self.session
        request = {"id": 1, "method": method, "params": params, **session}
        self.process.stdin.write(json.dumps(request).encode() + b"\0")
        self.process.stdin.flush()
        while True:
            message = json.loads(b"".join(iter(self.read_byte, b"\0")))
            if "id" in message:
                assert "error" not in message, message
                return message["result"]

    def read_byte(self):
        return self.process.stdout.read(1) or sys.exit("Chromium has stopped.")

    def open(self, address):
        tab = self.call("Target.createTarget", url="about:blank")
        self.session = self.call("Target.attachToTarget", flatten=True, **tab)
        self.call("Page.enable")
        self.call("Page.addScriptToEvaluateOnNewDocument", source=HELPERS)

        # This holds the picture still between rolls.
        self.call("Emulation.setEmulatedMedia",
                  features=[{"name": "prefers-reduced-motion", "value": "reduce"}])
        self.call("Page.navigate", url=address)

    def run(self, script):
        answer = self.call("Runtime.evaluate", expression=script, awaitPromise=True)
        assert "exceptionDetails" not in answer, answer
        return answer["result"].get("value")

    def close(self):
        self.process.terminate()
        self.process.wait()


def check(browser):
    browser.run("until(() => shows('7 rolls left'))")
    browser.run("document.querySelector('.controls button').click()")
    browser.run("until(() => shows('6 rolls left'))")
    browser.run("steadyPicture().then(picture => window.scorched = picture)")

    # The page may start over with new pens after each wipe, so this counts back from the newest.
    for index in range(1, browser.run("pens.length") + 1):
        if not browser.run(f"wipe(pens.at(-{index})), comesBack(scorched)"):
            yield f"The picture didn't come back after canvas {index} was wiped."

    browser.call("Browser.crashGpuProcess")
    browser.run("until(() => restorations > 0)")
    if not browser.run("comesBack(scorched)"):
        yield "The picture didn't come back after the GPU's process crashed."


def main():
    signal.signal(signal.SIGALRM, lambda *_: sys.exit("This took over four minutes."))
    signal.alarm(240)
    site = functools.partial(Site, directory=os.environ["SITE"])
    server = http.server.ThreadingHTTPServer(("127.0.0.1", 0), site)
    threading.Thread(target=server.serve_forever, daemon=True).start()
    with tempfile.TemporaryDirectory(ignore_cleanup_errors=True) as profile:
        browser = Browser(profile)
        try:
            browser.open(f"http://127.0.0.1:{server.server_port}/")
            return "\n".join(check(browser)) or 0
        finally:
            browser.close()


sys.exit(main())
