"""Opens the built page in Chromium, for the browser settings that test_tabs doesn't have."""
import contextlib
import functools
import http.server
import json
import os
import shutil
import subprocess
import tempfile
import threading
import time

DECODE = """async png => {
  const picture = await createImageBitmap(new Blob([Uint8Array.from(atob(png), it => it.charCodeAt())]))
  const canvas = new OffscreenCanvas(picture.width, picture.height).getContext('2d')
  canvas.drawImage(picture, 0, 0)
  return [...canvas.getImageData(0, 0, picture.width, picture.height).data]
}"""


def weekends(count):
    return ["fly"] * count


def growing_herd():
    """The same sixty weekends as in moves.tests."""
    waits = [(4, "humbug"), (10, "duck"), (14, "sheep"), (6, "pig"), (2, "striped"),
             (10, "elephant"), (14, "highland")]
    return [move for wait, balloon in waits for move in weekends(wait) + [{"buy": balloon}, "hire"]]


class Tab:
    """Speaks the DevTools protocol, in which each message is JSON that ends with a zero byte."""

    def __init__(self, browser, address):
        self.browser, self.address = browser, address
        self.session, self.last_id, self.unread = {}, 0, b""
        target = self.send("Target.createTarget", url="about:blank")
        self.session = self.send("Target.attachToTarget", flatten=True, **target)
        self.send("Page.enable")

    def receive(self):
        while b"\0" not in self.unread:
            more = self.browser.stdout.read1()
            assert more, "Chromium has gone"
            self.unread += more
        message, self.unread = self.unread.split(b"\0", 1)
        return json.loads(message)

    def send(self, method, **params):
        self.last_id += 1
        message = {"id": self.last_id, "method": method, "params": params, **self.session}
        self.browser.stdin.write(json.dumps(message).encode() + b"\0")
        self.browser.stdin.flush()
        while (reply := self.receive()).get("id") != self.last_id:
            pass
        assert "error" not in reply, reply
        return reply["result"]

    def evaluate(self, script):
        reply = self.send("Runtime.evaluate", expression=script, returnByValue=True, awaitPromise=True)
        assert "exceptionDetails" not in reply, reply
        return reply["result"].get("value")

    def wait_for(self, condition):
        deadline = time.monotonic() + 60
        while not self.evaluate(f"Boolean({condition})"):
            assert time.monotonic() < deadline, f"still false: {condition}"
            time.sleep(0.05)

    def open_game(self, moves):
        self.send("Page.navigate", url=f"{self.address}/icon.svg")
        self.wait_for("location.pathname == '/icon.svg'")
        save = json.dumps({"seed": 1, "moves": moves})
        self.evaluate(f"localStorage.setItem('weather-permitting', {json.dumps(save)})")
        self.send("Page.navigate", url=self.address)
        self.wait_for("document.querySelector('.calendar')")

    def resize(self, width, height):
        self.send("Emulation.setDeviceMetricsOverride",
                  width=width, height=height, deviceScaleFactor=1, mobile=False)
        self.wait_for(f"innerWidth == {width}")

    def set_theme(self, scheme, is_forced):
        settings = {"prefers-color-scheme": scheme, "prefers-reduced-motion": "reduce",
                    "forced-colors": "active" if is_forced else "none"}
        self.send("Emulation.setEmulatedMedia",
                  features=[{"name": name, "value": value} for name, value in settings.items()])

    def pixels(self, selector):
        """The rows of red, green and blue that are on the screen where the first match is."""
        box = self.evaluate(f"document.querySelector({json.dumps(selector)}).getBoundingClientRect().toJSON()")
        clip = {side: round(box[side]) for side in ("x", "y", "width", "height")}
        png = self.send("Page.captureScreenshot", clip={**clip, "scale": 1})["data"]
        data = self.evaluate(f"({DECODE})('{png}')")
        colors = list(zip(data[0::4], data[1::4], data[2::4]))
        return [colors[at:at + clip["width"]] for at in range(0, len(colors), clip["width"])]


class QuietHandler(http.server.SimpleHTTPRequestHandler):
    def log_message(self, *_):
        pass


@contextlib.contextmanager
def open_tab():
    program = os.environ.get("CHROME") or os.environ.get("CHROME_PATH") or shutil.which("chromium")
    assert program, "put chromium on the PATH, or set CHROME_PATH"
    handler = functools.partial(QuietHandler, directory=os.environ["SITE"])
    with (http.server.ThreadingHTTPServer(("127.0.0.1", 0), handler) as server,
          tempfile.TemporaryDirectory(ignore_cleanup_errors=True) as profile):
        threading.Thread(target=server.serve_forever, daemon=True).start()
        flags = ["--headless", "--remote-debugging-pipe", f"--user-data-dir={profile}"]
        if os.geteuid() == 0:
            flags.append("--no-sandbox")  # Chromium won't start as root without this.

        # Chromium reads from descriptor 3, and writes to 4.
        command = ["sh", "-c", 'exec "$@" 3<&0 4>&1 </dev/null >/dev/null 2>&1', "sh", program, *flags]
        with subprocess.Popen(command, stdin=subprocess.PIPE, stdout=subprocess.PIPE) as browser:
            try:
                yield Tab(browser, f"http://127.0.0.1:{server.server_port}")
            finally:
                browser.terminate()
                server.shutdown()
