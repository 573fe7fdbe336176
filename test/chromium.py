# Drives the built site in a real Chromium, for what a page test can't do to a browser. The page gets
# a frame only when the script gives it one, and each usually counts as a quarter of a second.
import functools, http.server, json, os, select, shutil, subprocess, tempfile, threading, time

FRAMES = """
  let waiting = new Map(), last = 0, now = 0, isUnseen = false
  window.requestAnimationFrame = paint => { waiting.set(++last, paint); return last }
  window.cancelAnimationFrame = id => waiting.delete(id)
  window.giveFrames = async (count, gapMs = 250) => {
    for (let i = 1; i <= count && !document.querySelector(".mirror"); i++) {
      const due = waiting
      waiting = new Map()
      now += gapMs
      isUnseen = i < count
      for (const paint of due.values()) paint(now)
      await new Promise(resolve => setTimeout(resolve))
    }
    isUnseen = false
  }

  // To save time, the canvases that are painted on every frame get ink only on a wait's last.
  const pen = CanvasRenderingContext2D.prototype
  for (const name of ["fill", "stroke", "fillRect", "drawImage"]) {
    const paint = pen[name]
    pen[name] = function (...shape) {
      if (!(isUnseen && this.canvas.matches("#stage, .overlay *"))) paint.apply(this, shape)
    }
  }
"""


class Site(http.server.SimpleHTTPRequestHandler):
    def log_message(self, *_):
        pass


def expect(got, wanted):
    assert got == wanted, f"wanted {wanted!r}, but got {got!r}"


def eventually(question, wanted, seconds=60):
    deadline = time.monotonic() + seconds
    while (got := question()) != wanted and time.monotonic() < deadline:
        time.sleep(0.1)
    expect(got, wanted)


class Chromium:
    def __init__(self, *flags, window=(640, 480)):
        self.flags, self.window = flags, window

    def __enter__(self):
        site = functools.partial(Site, directory=os.environ["SITE"])
        self.server = http.server.ThreadingHTTPServer(("127.0.0.1", 0), site)
        threading.Thread(target=self.server.serve_forever, daemon=True).start()
        self.profile = tempfile.mkdtemp()
        self.start()
        return self

    def __exit__(self, *_):
        self.quit()
        self.server.shutdown()
        shutil.rmtree(self.profile, ignore_errors=True)

    def start(self):
        # Chromium takes its commands on descriptor 3, and answers on 4.
        self.process = subprocess.Popen(
            ["sh", "-c", 'exec "$@" 3<&0 4>&1 >/dev/null 2>&1', "sh",
             os.environ.get("CHROME_PATH", "chromium"), "--headless", "--no-sandbox",
             "--remote-debugging-pipe", "--disable-background-networking",
             f"--user-data-dir={self.profile}", *self.flags],
            stdin=subprocess.PIPE, stdout=subprocess.PIPE, bufsize=0)
        self.unread, self.calls = b"", 0
        tab = self.call("Target.createTarget", url="about:blank")
        self.session = self.call("Target.attachToTarget", flatten=True, **tab)["sessionId"]
        self.call("Page.enable")
        self.call("Page.addScriptToEvaluateOnNewDocument", source=FRAMES)
        self.call("Emulation.setDeviceMetricsOverride",
                  width=self.window[0], height=self.window[1], deviceScaleFactor=1, mobile=False)
        self.reload()

    def quit(self):
        # It shuts down in good order once its commands end.
        self.process.stdin.close()
        self.process.wait(60)

    def call(self, method, **params):
        self.calls += 1
        command = {"id": self.calls, "method": method, "params": params}
        if not method.startswith(("Browser.", "Target.")):
            command["sessionId"] = self.session
        self.process.stdin.write(json.dumps(command).encode() + b"\0")
        while True:
            while b"\0" not in self.unread:
                assert select.select([self.process.stdout], [], [], 300)[0], f"{method} hung"
                more = self.process.stdout.read(1 << 20)
                assert more, "Chromium has gone"
                self.unread += more
            message, self.unread = self.unread.split(b"\0", 1)
            reply = json.loads(message)
            assert reply.get("method") != "Runtime.exceptionThrown", reply
            if reply.get("id") == self.calls:
                assert "error" not in reply, reply
                return reply["result"]

    def run(self, script):
        reply = self.call("Runtime.evaluate", expression=script, awaitPromise=True, returnByValue=True)
        assert "exceptionDetails" not in reply, reply
        return reply["result"].get("value")

    def texts(self, selector):
        return self.run(f"[...document.querySelectorAll({selector!r})].map(it => it.textContent)")

    def reload(self):
        self.run("document.body?.replaceChildren()")
        self.call("Page.navigate", url=f"http://127.0.0.1:{self.server.server_port}/")
        eventually(lambda: self.texts(".to-album"), ["The album"])
        self.wait(0.25)

    def click(self, label):
        self.run(f"""[...document.querySelectorAll("button")]
          .find(it => (it.ariaLabel ?? it.textContent).includes({label!r})).click()""")

    # A wait ends early at the mirror.
    def wait(self, seconds):
        self.run(f"giveFrames({seconds * 4})")

    def seat_tuft(self):
        self.click("Little Tuft")
        eventually(lambda: self.texts(".briefing h2"), ["Little Tuft is in the chair"])

    def press(self, keys, event="keyDown"):
        for key in keys:
            self.call("Input.dispatchKeyEvent", type=event, key=f"Arrow{key}", code=f"Arrow{key}")

    def fly_to_mirror(self, keys):
        self.press(keys)
        self.wait(80)
        self.press(keys, "keyUp")
        expect(len(self.texts(".mirror")), 1)

    def leave_mirror(self):
        self.click("Next customer" if "saved" in self.texts("h1")[0] else "Back to the shop")

    # Opens the album afresh, and returns what its entries say, leaving out the customer and the date.
    def browse(self):
        if self.texts(".album"):
            self.click("Close the album")
        self.click("The album")
        eventually(lambda: len(self.texts(".album ol")), 1, seconds=10)
        return self.texts(".album li > p, .album li span + span")

    # Flies Little Tuft from the shop and back, and waits until the shave is at the top of the album.
    def keep_shave(self, keys, entry):
        self.seat_tuft()
        self.fly_to_mirror(keys)
        expect(self.texts(".mirror [role=alert]"), [])
        self.leave_mirror()
        eventually(lambda: self.browse()[:1], [entry])
        self.click("Close the album")

    def open_entry(self, number):
        self.run(f"document.querySelector('.album li:nth-child({number}) button').click()")
