"""Serves the built site and opens it in Chromium, for the scripts in test/."""
import base64
import contextlib
import functools
import http.server
import json
import os
import shutil
import signal
import subprocess
import sys
import tempfile
import threading
import time

QUESTIONS = """() => [...document.querySelectorAll("[role=tab]")].map(tab => tab.textContent.trim())"""

# Presses a button, a question's tab or a menu's item, and leaves the page scrolled as it was.
PRESS = """async label => {
  const control = [...document.querySelectorAll("button, [role=tab], [role=menuitem]")]
    .find(control => (control.ariaLabel ?? control.textContent.trim()) == label)
  control.focus({preventScroll: true})
  control.click()
  await new Promise(requestAnimationFrame)
}"""


class Tab:
    """One tab of Chromium, driven through its debugging pipe."""

    def __init__(self, browser):
        self.browser, self.calls, self.session, self.unread = browser, 0, None, b""
        target = self.call("Target.createTarget", url="about:blank")["targetId"]
        self.session = self.call("Target.attachToTarget", targetId=target, flatten=True)["sessionId"]

    def call(self, method, **params):
        self.calls += 1
        message = {"id": self.calls, "method": method, "params": params}
        if self.session:
            message["sessionId"] = self.session
        self.browser.stdin.write(json.dumps(message).encode() + b"\0")
        self.browser.stdin.flush()
        while True:
            while b"\0" not in self.unread:
                self.unread += self.browser.stdout.read1() or sys.exit("Chromium stopped")
            text, self.unread = self.unread.split(b"\0", 1)
            reply = json.loads(text)
            if reply.get("id") == self.calls:
                return reply["result"] if "result" in reply else sys.exit(f"{method}: {reply}")

    def run(self, function, *arguments):
        code = f"({function})(...{json.dumps(arguments)})"
        reply = self.call("Runtime.evaluate", expression=code, awaitPromise=True, returnByValue=True)
        if "exceptionDetails" in reply:
            sys.exit(reply["result"].get("description"))
        return reply["result"].get("value")

    def picture(self):
        return self.call("Page.captureScreenshot", optimizeForSpeed=True)["data"]

    def printout(self):
        """Returns a PDF. As in the print dialog, background colors are left out unless asked for."""
        return base64.b64decode(self.call("Page.printToPDF")["data"])


@contextlib.contextmanager
def open_tab(chromium):
    with tempfile.TemporaryDirectory(ignore_cleanup_errors=True) as profile:
        flags = ["--headless", "--remote-debugging-pipe", f"--user-data-dir={profile}"]
        if os.geteuid() == 0:
            flags.append("--no-sandbox")  # Chromium won't start as root otherwise.

        # Chromium expects the pipe at descriptors 3 and 4.
        command = ["sh", "-c", 'exec "$@" 3<&0 4>&1 </dev/null >/dev/null 2>&1', "sh", chromium]
        browser = subprocess.Popen(command + flags, stdin=subprocess.PIPE, stdout=subprocess.PIPE)
        try:
            yield Tab(browser)
        finally:
            browser.terminate()
            browser.wait()


def set_screen(tab, width, height, scheme, forced_colors="none"):
    screen = {"width": width, "height": height, "deviceScaleFactor": 1, "mobile": False}
    tab.call("Emulation.setDeviceMetricsOverride", **screen)
    media = {"prefers-color-scheme": scheme, "forced-colors": forced_colors}
    features = [{"name": name, "value": value} for name, value in media.items()]
    tab.call("Emulation.setEmulatedMedia", features=features)


def wait_for(tab, query, selector):
    is_ready = "(query, selector) => location.search == query && !!document.querySelector(selector)"
    while not tab.run(is_ready, query, selector):
        time.sleep(0.05)


def open_page(tab, site, query):
    tab.call("Page.navigate", url=site + query)
    wait_for(tab, query, ".bar")


class Quiet(http.server.SimpleHTTPRequestHandler):
    def log_message(self, *_):
        pass


def run_checks(*checks):
    """Gives each check a tab and the site's address. Returns the faults that they describe, or 0."""
    names = [os.environ.get("CHROME"), os.environ.get("CHROME_PATH"), "chromium", "google-chrome"]
    chromium = next((name for name in names if name and shutil.which(name)), None)
    if not chromium:
        with open(os.environ["SKIP_FILE"], "w") as reason:
            reason.write("Chromium isn't on the PATH")
        return 0

    signal.signal(signal.SIGALRM, lambda *_: sys.exit("timed out"))
    signal.alarm(240)
    files = functools.partial(Quiet, directory=os.environ["SITE"])
    server = http.server.ThreadingHTTPServer(("127.0.0.1", 0), files)
    threading.Thread(target=server.serve_forever, daemon=True).start()
    with open_tab(chromium) as tab:
        site = f"http://127.0.0.1:{server.server_port}/"
        return "\n".join(fault for check in checks for fault in check(tab, site)) or 0
