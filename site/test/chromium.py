"""Drives Chromium by its debugging pipe, for what a page test can't make happen."""
import contextlib, functools, http.server, json, os, shutil, signal, subprocess, sys, tempfile
import threading, time

HELPERS = """
const frames = async count => { while (count--) await new Promise(requestAnimationFrame) }
const until = async condition => { while (!condition()) await frames(1) }
const shows = text => document.body?.innerText.includes(text)
const words = () => document.querySelector("main").innerText
"""


class Site(http.server.SimpleHTTPRequestHandler):
    def log_message(self, *_):
        pass


class Browser:
    def __init__(self, profile):
        names = [os.environ.get("CHROME"), os.environ.get("CHROME_PATH"),
                 "chromium", "chromium-browser", "google-chrome", "chrome-headless-shell"]
        program = next((name for name in names if name and shutil.which(name)), None)
        command = [program or sys.exit("This needs Chromium."), "--headless",
                   "--disable-background-networking", "--remote-debugging-pipe",
                   "--window-size=1280,900", f"--user-data-dir={profile}"]

        # Chromium won't start its sandbox as root.
        if os.geteuid() == 0 or os.environ.get("STET_NO_BROWSER_SANDBOX"):
            command.append("--no-sandbox")

        # It takes commands on descriptor 3, and answers on 4.
        self.process = subprocess.Popen(
            ["sh", "-c", 'exec "$@" 3<&0 4>&1 >/dev/null 2>&1', "sh", *command],
            stdin=subprocess.PIPE, stdout=subprocess.PIPE)
        self.session = {}

    def call(self, method, **params):
        session = {} if method.startswith("Browser.") else self.session
        request = {"id": 1, "method": method, "params": params, **session}
        self.process.stdin.write(json.dumps(request).encode() + b"\0")
        self.process.stdin.flush()
        while True:
            message = json.loads(b"".join(iter(self.read_byte, b"\0")))
            if "id" in message:
                assert "error" not in message, message
                return message["result"]

    def read_byte(self):
        return self.process.stdout.read(1) or sys.exit("Chromium has stopped.")

    def open(self, address, helpers=""):
        tab = self.call("Target.createTarget", url="about:blank")
        self.session = self.call("Target.attachToTarget", flatten=True, **tab)
        self.call("Page.enable")
        self.call("Page.addScriptToEvaluateOnNewDocument", source=HELPERS + helpers)

        # This holds the picture still between rolls.
        self.call("Emulation.setEmulatedMedia",
                  features=[{"name": "prefers-reduced-motion", "value": "reduce"}])
        self.visit(address)

    def visit(self, address):
        self.call("Page.navigate", url=address)
        self.wait_for_address(address)

    def travel(self, steps, address):
        """Goes back or forward in the tab's history, to a page that has this address."""
        self.run(f"void setTimeout(() => history.go({steps}), 100)")
        self.wait_for_address(address)

    def wait_for_address(self, address):
        while True:
            # A question fails if the tab changes pages while it's being asked.
            with contextlib.suppress(AssertionError):
                if self.run("document.readyState == 'complete' && location.href") == address:
                    return
            time.sleep(0.05)

    def run(self, script):
        answer = self.call("Runtime.evaluate", expression=script, awaitPromise=True)
        assert "exceptionDetails" not in answer, answer
        return answer["result"].get("value")

    def close(self):
        self.process.terminate()
        self.process.wait()


def run_check(check, preferences={}):
    """Serves the built site, and exits with the faults that `check` yields."""
    signal.signal(signal.SIGALRM, lambda *_: sys.exit("This took over four minutes."))
    signal.alarm(240)
    site = functools.partial(Site, directory=os.environ["SITE"])
    server = http.server.ThreadingHTTPServer(("127.0.0.1", 0), site)
    threading.Thread(target=server.serve_forever, daemon=True).start()
    with tempfile.TemporaryDirectory(ignore_cleanup_errors=True) as profile:
        os.mkdir(f"{profile}/Default")
        with open(f"{profile}/Default/Preferences", "w") as file:
            json.dump(preferences, file)

        browser = Browser(profile)
        try:
            sys.exit("\n".join(check(browser, f"http://127.0.0.1:{server.server_port}/")) or 0)
        finally:
            browser.close()
