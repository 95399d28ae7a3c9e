"""Opens the built site in Chromium, in real time, for what a page test's clock can't show."""
import contextlib
import functools
import http.server
import json
import os
import shutil
import subprocess
import sys
import tempfile
import threading
import time

PAD_SIZE = 399


class QuietHandler(http.server.SimpleHTTPRequestHandler):
    def log_message(self, *_):
        pass


class Tab:
    """Speaks the DevTools protocol over Chromium's pipes."""

    def __init__(self, browser):
        self.browser, self.session, self.last_id, self.unread = browser, None, 0, b""
        self.dialogs = []
        target = self.call("Target.createTarget", url="about:blank")["targetId"]
        self.session = self.call("Target.attachToTarget", targetId=target, flatten=True)["sessionId"]
        self.call("Page.enable")

    def send(self, method, **params):
        self.last_id += 1
        message = {"id": self.last_id, "method": method, "params": params}
        if self.session:
            message["sessionId"] = self.session
        self.browser.stdin.write(json.dumps(message).encode() + b"\0")
        self.browser.stdin.flush()

    def call(self, method, **params):
        self.send(method, **params)
        wanted = self.last_id
        while True:
            while b"\0" not in self.unread:
                more = self.browser.stdout.read1()
                assert more, "Chromium has stopped"
                self.unread += more
            text, self.unread = self.unread.split(b"\0", 1)
            reply = json.loads(text)
            if reply.get("id") == wanted:
                return reply["result"]
            if reply.get("method") == "Page.javascriptDialogOpening":
                self.dialogs.append(reply["params"]["type"])
                self.send("Page.handleJavaScriptDialog", accept=True)

    def run(self, script):
        reply = self.call("Runtime.evaluate", expression=script, returnByValue=True, awaitPromise=True)
        assert "exceptionDetails" not in reply, reply
        return reply["result"].get("value")

    def visit(self, address):
        self.call("Page.navigate", url=address)
        self.wait_until("document.querySelector('#pad') !== null")
        self.wait_for_paint()
        self.pad = self.run("document.querySelector('#pad').getBoundingClientRect().toJSON()")

    def resize(self, width):
        self.call("Emulation.setDeviceMetricsOverride", width=width, height=900, deviceScaleFactor=1, mobile=False)

    def wait_for_paint(self):
        self.run("new Promise(done => requestAnimationFrame(() => requestAnimationFrame(done)))")

    def mouse(self, kind, cell, waits=True):
        """`kind` is Pressed, Moved or Released."""
        scale = self.pad["width"] / PAD_SIZE
        (self.call if waits else self.send)(
            "Input.dispatchMouseEvent",
            type="mouse" + kind,
            x=self.pad["x"] + (cell[0] + 0.5) * scale,
            y=self.pad["y"] + (cell[1] + 0.5) * scale,
            button="left",
            clickCount=1,
        )

    def click(self, label):
        self.run(f"{button(label)}.click()")

    def wait_until(self, script):
        while not self.run(script):
            time.sleep(0.05)

    def save_recipe(self, recipe):
        self.run(f"localStorage.recipe = {json.dumps(json.dumps(recipe))}")

    def saved_ropes(self):
        drawings = json.loads(self.run("localStorage.recipe"))["drawings"]
        return [rope for drawing in drawings for rope in drawing["ropes"]]


def button(label, window="window"):
    """A script that finds the button."""
    buttons = f"[...{window}.document.querySelectorAll('button')]"
    return f"{buttons}.find(it => (it.ariaLabel ?? it.textContent) == {json.dumps(label)})"


def find_chromium():
    named = os.environ.get("CHROME") or os.environ.get("CHROME_PATH")
    found = named or shutil.which("chromium") or shutil.which("google-chrome")
    if not found:
        with open(os.environ["SKIP_FILE"], "w") as reason:
            reason.write("Chromium wasn't found.")
        sys.exit(0)
    return found


@contextlib.contextmanager
def open_site(more_flags=()):
    """Gives a tab that shows the page, and the page's address."""
    handler = functools.partial(QuietHandler, directory=os.environ["SITE"])
    server = http.server.ThreadingHTTPServer(("127.0.0.1", 0), handler)
    threading.Thread(target=server.serve_forever, daemon=True).start()
    address = f"http://127.0.0.1:{server.server_port}/"
    with tempfile.TemporaryDirectory(ignore_cleanup_errors=True) as profile:
        flags = ["--headless", "--remote-debugging-pipe", "--window-size=1400,1000"]
        flags += [f"--user-data-dir={profile}", *more_flags]
        if os.environ.get("STET_NO_BROWSER_SANDBOX") == "1":
            flags.append("--no-sandbox")

        # Chromium reads from descriptor 3 and writes to 4.
        browser = subprocess.Popen(
            ["sh", "-c", 'exec "$@" 3<&0 4>&1 </dev/null >/dev/null 2>&1', "sh", find_chromium(), *flags],
            stdin=subprocess.PIPE,
            stdout=subprocess.PIPE,
        )
        deadline = threading.Timer(240, browser.kill)
        deadline.start()
        try:
            tab = Tab(browser)
            tab.visit(address)
            yield tab, address
        finally:
            deadline.cancel()
            browser.terminate()
            browser.wait()
