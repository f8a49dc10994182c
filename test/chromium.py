"""Opens the built site in Chromium, for the scripts beside this."""
import functools, http.server, json, os, shutil, subprocess, tempfile, threading, time


class QuietHandler(http.server.SimpleHTTPRequestHandler):
    def log_message(self, *_):
        pass


class Page:
    """One tab, which is driven through Chromium's debugging pipes, on descriptors 3 and 4."""

    def __init__(self, profile):
        handler = functools.partial(QuietHandler, directory=os.environ["SITE"])
        server = http.server.ThreadingHTTPServer(("127.0.0.1", 0), handler)
        threading.Thread(target=server.serve_forever, daemon=True).start()
        self.address = f"http://127.0.0.1:{server.server_port}/"
        chromium = os.environ.get("CHROME_PATH") or shutil.which("chromium")
        self.browser = subprocess.Popen(
            ["sh", "-c", 'exec "$@" 3<&0 4>&1 >/dev/null 2>&1', "sh", chromium, "--headless",
             "--no-sandbox", "--remote-debugging-pipe", f"--user-data-dir={profile}"],
            stdin=subprocess.PIPE, stdout=subprocess.PIPE)
        self.session = {}
        self.unanswered = 0
        tab = self.call("Target.createTarget", url="about:blank")
        self.session = self.call("Target.attachToTarget", flatten=True, **tab)

    def send(self, method, **params):
        """Doesn't wait for the page, any more than a hand does."""
        request = {"id": 1, "method": method, "params": params, **self.session}
        self.browser.stdin.write(json.dumps(request).encode() + b"\0")
        self.browser.stdin.flush()
        self.unanswered += 1

    def call(self, method, **params):
        while self.unanswered:
            self.receive()
        self.send(method, **params)
        return self.receive()

    def receive(self):
        while True:
            # A message ends with a zero byte.
            message = b"".join(iter(lambda: self.browser.stdout.read(1).strip(b"\0"), b""))
            reply = json.loads(message)
            if "id" in reply:
                self.unanswered -= 1
                return reply["result"]

    def evaluate(self, expression):
        reply = self.call("Runtime.evaluate", expression=expression, returnByValue=True)
        return reply["result"].get("value")

    def wait_for(self, condition):
        deadline = time.monotonic() + 60
        while not self.evaluate(condition):
            assert time.monotonic() < deadline, f"it never came true that {condition}"
            time.sleep(0.02)

    def start_afresh(self):
        self.evaluate("window.isOld = true; localStorage.clear()")
        self.call("Page.navigate", url=self.address)
        self.wait_for("!window.isOld && document.readyState == 'complete'")

    def click(self, words):
        button = ("[...document.querySelectorAll('button')]"
                  f".find(it => (it.ariaLabel + it.innerText).includes('{words}'))")
        self.wait_for(f"{button}?.disabled === false")
        self.evaluate(f"{button}.click()")

    def press(self, typed, place):
        """Presses the key that's in the place of a US letter, and lets the animal come to rest."""
        for kind in ("keyDown", "keyUp"):
            self.call("Input.dispatchKeyEvent", type=kind, key=typed, code="Key" + place.upper())
        self.wait_for("!!document.querySelector('.handle')")
        self.wait_for("!document.body.innerText.includes('Looking for a way')")

    def read(self, selector, what="textContent"):
        return self.evaluate(f"document.querySelector('{selector}').{what}")

    def place_of(self, part):
        return self.read(part, "getAttribute('transform')")

    def close(self):
        self.browser.stdin.close()
        self.browser.wait()


def run(*checks):
    """Gives one tab, in a browser with nothing saved, to each check in turn."""
    with tempfile.TemporaryDirectory(ignore_cleanup_errors=True) as profile:
        page = Page(profile)
        try:
            for check in checks:
                check(page)
        finally:
            page.close()
