"""Drives the built site in Chromium, for what Stet's page tests can't do: print on sheets, force
colors, and look at the pixels."""
import base64
import contextlib
import fcntl
import functools
import http.server
import json
import os
import shutil
import signal
import subprocess
import tempfile
import threading

TIME_LIMIT_SECONDS = 180


class Tab:
    """One tab, which is spoken to over Chromium's DevTools pipes."""

    def __init__(self, requests, replies, address):
        self.requests, self.replies, self.address = requests, replies, address
        self.unread, self.last_id, self.session = b"", 0, {}
        target = self.call("Target.createTarget", url="about:blank")
        self.session = self.call("Target.attachToTarget", flatten=True, **target)
        self.call("Page.enable")

    def receive(self, is_wanted):
        while True:
            while b"\0" not in self.unread:
                chunk = os.read(self.replies, 1 << 20)
                assert chunk, "Chromium has stopped"
                self.unread += chunk
            text, self.unread = self.unread.split(b"\0", 1)
            message = json.loads(text)
            if is_wanted(message):
                return message

    def call(self, method, **params):
        self.last_id += 1
        request = {"id": self.last_id, "method": method, "params": params, **self.session}
        self.requests.write(json.dumps(request).encode() + b"\0")
        self.requests.flush()
        reply = self.receive(lambda message: message.get("id") == self.last_id)
        assert "error" not in reply, reply
        return reply["result"]

    def run(self, function, *arguments):
        """Calls a JavaScript function in the page, and waits for its answer."""
        call = f"({function})(...{json.dumps(arguments)})"
        reply = self.call("Runtime.evaluate", expression=call, awaitPromise=True, returnByValue=True)
        assert "exceptionDetails" not in reply, reply
        return reply["result"].get("value")

    def wait_for(self, selector, text=""):
        """Waits until the page shows it, and has stopped moving."""
        self.run("""async (selector, text) => {
          do await new Promise(requestAnimationFrame)
          while (!document.querySelector(selector)?.textContent.includes(text)
            || document.getAnimations().length)
        }""", selector, text)

    def load(self, query="", theme="light", forced_colors="none"):
        features = {"prefers-color-scheme": theme, "forced-colors": forced_colors}
        self.call("Emulation.setEmulatedMedia",
                  features=[{"name": name, "value": value} for name, value in features.items()])
        self.call("Emulation.setDeviceMetricsOverride",
                  width=1440, height=2000, deviceScaleFactor=1, mobile=False)
        self.call("Page.navigate", url=f"{self.address}/{query}")
        self.receive(lambda message: message.get("method") == "Page.loadEventFired")
        self.wait_for(".zone-depths")

    def open_file(self, text):
        self.run("""text => {
          const input = document.querySelector("input[type=file]"), picked = new DataTransfer()
          picked.items.add(new File([text], "opened.csv"))
          input.files = picked.files
          input.dispatchEvent(new Event("change", { bubbles: true }))
        }""", text)
        self.wait_for("#lake", "opened.csv")

    def print(self, paper, **settings):
        """The PDF that Chromium makes. Its default settings leave out backgrounds."""
        width, height = {"A4": (8.27, 11.69), "Letter": (8.5, 11)}[paper]
        reply = self.call("Page.printToPDF", paperWidth=width, paperHeight=height, **settings)
        return base64.b64decode(reply["data"])


class QuietHandler(http.server.SimpleHTTPRequestHandler):
    def log_message(self, *_):
        pass


def pipe():
    """Its ends are numbered clear of 3 and 4, which are where Chromium wants them."""
    ends = os.pipe()
    moved = [fcntl.fcntl(end, fcntl.F_DUPFD_CLOEXEC, 5) for end in ends]
    for end in ends:
        os.close(end)
    return moved


@contextlib.contextmanager
def open_tab():
    """Serves $SITE on the loopback address, and gives a tab to load it in."""
    names = [os.environ.get("CHROME"), os.environ.get("CHROME_PATH"),
             "chromium", "chromium-browser", "google-chrome"]
    program = next(filter(None, map(shutil.which, filter(None, names))), None)
    assert program, "Chromium wasn't found on PATH, or by CHROME or CHROME_PATH"

    signal.signal(signal.SIGALRM, signal.default_int_handler)
    signal.alarm(TIME_LIMIT_SECONDS)
    handler = functools.partial(QuietHandler, directory=os.environ["SITE"])
    server = http.server.ThreadingHTTPServer(("127.0.0.1", 0), handler)
    (its_requests, requests), (replies, its_replies) = pipe(), pipe()

    with tempfile.TemporaryDirectory(ignore_cleanup_errors=True) as profile:
        # Chromium won't start as root with its sandbox on.
        flags = ["--headless", "--remote-debugging-pipe", f"--user-data-dir={profile}"]
        browser = subprocess.Popen(
            [program, *flags, *(["--no-sandbox"] if os.geteuid() == 0 else [])],
            preexec_fn=lambda: (os.dup2(its_requests, 3), os.dup2(its_replies, 4)),
            close_fds=False, stdout=subprocess.DEVNULL, stderr=subprocess.DEVNULL)
        os.close(its_requests)
        os.close(its_replies)
        threading.Thread(target=server.serve_forever, daemon=True).start()
        try:
            with open(requests, "wb") as stream:
                yield Tab(stream, replies, f"http://127.0.0.1:{server.server_port}")
        finally:
            browser.terminate()
            browser.wait()
