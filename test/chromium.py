"""Opens the built site in Chromium, for the scripts beside this file.

They try what Stet's test browser can't do. The page's clock moves only in `Tab.wait`, so a slow
machine changes nothing.
"""
import contextlib
import functools
import http.server
import json
import os
import shutil
import signal
import subprocess
import tempfile
import threading

HELD_CLOCK = """{
  let now = 1000, frames = []
  performance.now = () => now
  Object.defineProperty(Event.prototype, "timeStamp", { get: () => now })
  window.requestAnimationFrame = frame => frames.push(frame)
  window.cancelAnimationFrame = () => {}
  window.passTime = async time => {
    do {
      const stride = Math.min(time, 1000)
      now += stride
      time -= stride
      for (const frame of frames.splice(0)) frame(now)
      await new Promise(done => setTimeout(done))
    } while (time > 0)
  }
}"""

# The pauses within the first night's ten pairs, which are also the Hoard's first trip.
PAIRS = [750, 750, 540, 540, 360, 360, 540, 540, 750, 750]


def expect(found, wanted, case=""):
    assert found == wanted, f"{case}: found {found!r}, but wanted {wanted!r}"


def luminance(red, green, blue):
    return 0.2126 * (red / 255) ** 2.2 + 0.7152 * (green / 255) ** 2.2 + 0.0722 * (blue / 255) ** 2.2


class Tab:
    def __init__(self, commands, replies):
        self.commands, self.replies, self.unread, self.session = commands, replies, b"", None
        target = self.send("Target.createTarget", url="about:blank")["targetId"]
        self.session = self.send("Target.attachToTarget", targetId=target, flatten=True)["sessionId"]
        self.send("Page.enable")
        self.send("Page.addScriptToEvaluateOnNewDocument", source=HELD_CLOCK)
        self.send("Emulation.setFocusEmulationEnabled", enabled=True)

    def send(self, method, **params):
        """Sends a command of the DevTools protocol, and gives its result."""
        command = {"id": 1, "method": method, "params": params}
        if self.session:
            command["sessionId"] = self.session
        self.commands.write(json.dumps(command).encode() + b"\0")
        self.commands.flush()
        while True:
            while b"\0" not in self.unread:
                more = self.replies.read1()
                assert more, "Chromium has gone"
                self.unread += more
            message, self.unread = self.unread.split(b"\0", 1)
            reply = json.loads(message)
            if "id" in reply:
                assert "error" not in reply, reply
                return reply["result"]

    def run(self, script):
        reply = self.send("Runtime.evaluate", expression=script, awaitPromise=True, returnByValue=True)
        assert "exceptionDetails" not in reply, reply
        return reply["result"].get("value")

    def visit(self, address):
        self.send("Page.navigate", url=address)
        while not self.run("document.readyState == 'complete' && !!document.querySelector('#step')"):
            pass
        self.wait(1000)

    def wait(self, milliseconds):
        self.run(f"passTime({milliseconds})")

    def resize(self, width, height, pixel_ratio=1):
        self.send("Emulation.setDeviceMetricsOverride", width=width, height=height,
                  deviceScaleFactor=pixel_ratio, mobile=False)

    def each(self, selector, question):
        return self.run(f"[...document.querySelectorAll({json.dumps(selector)})].map(it => {question})")

    def texts(self, selector):
        return self.each(selector, "it.textContent")

    def boxes(self, selector):
        return self.each(selector, "it.getBoundingClientRect().toJSON()")

    def middle(self, selector):
        [box] = self.boxes(selector)
        return {"x": box["x"] + box["width"] / 2, "y": box["y"] + box["height"] / 2}

    def photograph(self):
        """Takes a picture of the whole window, since Chromium sometimes leaves things out of a part."""
        png = self.send("Page.captureScreenshot")["data"]
        self.run(f"""(async () => {{
          const bytes = Uint8Array.from(atob("{png}"), letter => letter.charCodeAt(0))
          window.photograph = await createImageBitmap(new Blob([bytes]))
        }})()""")

    def lightness(self, box, scale=1):
        """A box of the last photograph, with no color: rows of luminances from 0 to 1."""
        width, height = round(box["width"] * scale), round(box["height"] * scale)
        part = [box[side] for side in ["x", "y", "width", "height"]]
        data = self.run(f"""{{
          const pen = new OffscreenCanvas({width}, {height}).getContext("2d")
          pen.drawImage(photograph, ...{part}.map(it => it * devicePixelRatio), 0, 0, {width}, {height})
          Array.from(pen.getImageData(0, 0, {width}, {height}).data)
        }}""")
        pixels = [luminance(*data[at:at + 3]) for at in range(0, len(data), 4)]
        return [pixels[at:at + width] for at in range(0, len(pixels), width)]

    def click(self, selector, button="left"):
        point = self.middle(selector)
        for kind in ["mousePressed", "mouseReleased"]:
            self.send("Input.dispatchMouseEvent", type=kind, button=button, clickCount=1, **point)
        self.wait(0)

    def press(self, key=" ", code="Space", **more):
        """Presses the key that types `key`, and is in the place that `code` names."""
        text = key if len(key) == 1 else ""
        self.send("Input.dispatchKeyEvent", type="keyDown", key=key, code=code, text=text, **more)
        self.send("Input.dispatchKeyEvent", type="keyUp", key=key, code=code)
        self.wait(0)

    def play_first_trip(self):
        for index, pause in enumerate(PAIRS):
            self.wait(1400 if index else 0)
            self.press()
            self.wait(pause)
            self.press()


class QuietFiles(http.server.SimpleHTTPRequestHandler):
    def log_message(self, *_):
        pass


@contextlib.contextmanager
def open_game(has_touch_screen=False):
    """Gives a tab of 1200 by 760, in a browser with nothing saved."""
    signal.signal(signal.SIGALRM, lambda *_: expect("a hang", "an answer"))
    signal.alarm(300)
    files = functools.partial(QuietFiles, directory=os.environ["SITE"])
    server = http.server.ThreadingHTTPServer(("127.0.0.1", 0), files)
    threading.Thread(target=server.serve_forever, daemon=True).start()
    program = os.environ.get("CHROME_PATH") or shutil.which("chromium") or "google-chrome"
    flags = ["--headless", "--remote-debugging-pipe", "--disable-background-networking"]
    if os.environ.get("STET_NO_BROWSER_SANDBOX"):
        flags.append("--no-sandbox")
    with tempfile.TemporaryDirectory(ignore_cleanup_errors=True) as profile:
        # Chromium takes commands on descriptor 3, and replies on 4.
        browser = subprocess.Popen(
            ["sh", "-c", 'exec "$@" 3<&0 4>&1 </dev/null >/dev/null 2>&1', "sh",
             program, *flags, f"--user-data-dir={profile}"],
            stdin=subprocess.PIPE, stdout=subprocess.PIPE)
        try:
            tab = Tab(browser.stdin, browser.stdout)
            tab.resize(1200, 760)
            tab.send("Emulation.setTouchEmulationEnabled", enabled=has_touch_screen)
            tab.visit(f"http://127.0.0.1:{server.server_port}/")
            yield tab
        finally:
            browser.terminate()
            browser.wait()
            server.shutdown()
