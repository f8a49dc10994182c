#!/usr/bin/env python3
"""Plays the built site in Chromium, on keyboards of other layouts.

A page test can't say where on the keyboard a key is, so this sends the browser's own key events.
"""
import functools, http.server, json, os, shutil, subprocess, tempfile, threading, time


class QuietHandler(http.server.SimpleHTTPRequestHandler):
    def log_message(self, *_):
        pass


class Page:
    """One tab, which is driven through Chromium's debugging pipes, on descriptors 3 and 4."""

    def __init__(self, profile):
        handler = functools.partial(QuietHandler, directory=os.environ["SITE"])
        server = http.server.ThreadingHTTPServer(("127.0.0.1", 0), handler)
        threading.Thread(target=server.serve_forever, daemon=True).start()
        self.address = f"http://127.0.0.1:{server.server_port}/"
        chromium = os.environ.get("CHROME_PATH") or shutil.which("chromium")
        self.browser = subprocess.Popen(
            ["sh", "-c", 'exec "$@" 3<&0 4>&1 >/dev/null 2>&1', "sh", chromium, "--headless",
             "--no-sandbox", "--remote-debugging-pipe", f"--user-data-dir={profile}"],
            stdin=subprocess.PIPE, stdout=subprocess.PIPE)
        self.session = {}
        tab = self.call("Target.createTarget", url="about:blank")
        self.session = self.call("Target.attachToTarget", flatten=True, **tab)

    def call(self, method, **params):
        request = {"id": 1, "method": method, "params": params, **self.session}
        self.browser.stdin.write(json.dumps(request).encode() + b"\0")
        self.browser.stdin.flush()
        while True:
            # A message ends with a zero byte.
            message = b"".join(iter(lambda: self.browser.stdout.read(1).strip(b"\0"), b""))
            reply = json.loads(message)
            if "id" in reply:
                return reply["result"]

    def evaluate(self, expression):
        return self.call("Runtime.evaluate", expression=expression)["result"].get("value")

    def wait_for(self, condition):
        deadline = time.monotonic() + 60
        while not self.evaluate(condition):
            assert time.monotonic() < deadline, f"it never came true that {condition}"
            time.sleep(0.02)

    def start_afresh(self):
        self.evaluate("window.isOld = true; localStorage.clear()")
        self.call("Page.navigate", url=self.address)
        self.wait_for("!window.isOld && document.readyState == 'complete'")

    def press(self, typed, place):
        """Presses the key that's in the place of a US letter, and lets the animal come to rest."""
        for kind in ("keyDown", "keyUp"):
            self.call("Input.dispatchKeyEvent", type=kind, key=typed, code="Key" + place.upper())
        self.wait_for("!!document.querySelector('.handle')")
        self.wait_for("!document.body.innerText.includes('Looking for a way')")

    def read(self, selector, what="textContent"):
        return self.evaluate(f"document.querySelector('{selector}').{what}")

    def place_of(self, part):
        return self.read(part, "getAttribute('transform')")

    def close(self):
        self.browser.stdin.close()
        self.browser.wait()


def the_tail_swings_on_a_russian_keyboard_and_a_french_one(page):
    for typed, place in [("й", "q"), ("q", "a")]:
        page.start_afresh()
        page.press(typed, place)
        seen = page.read("#wriggles"), page.place_of(".club"), page.place_of(".head")
        assert seen == ("1", "translate(-2.000 1.000)", "translate(5.000 0.000)"), (typed, seen)


# Every key that the game uses. In The Brink, each of them changes what's shown, in this order.
LETTERS = "qwsaxzhur"

# What each keyboard types in the places of those letters.
OTHER_ALPHABETS = {
    "Russian": "йцыфчяргк",
    "Russian, with Caps Lock": "ЙЦЫФЧЯРГК",
    "Serbian": "љњсаџѕхур",
    "Arabic": "ضصسشءئاعق",
    "Georgian": "ქწსახზჰურ",
    "Thai": "ๆไหฟปผ้ีพ",
    "Hindi": "ौैेोंॆपही",
    "Greek": ";ςσαχζηθρ",
    "Hebrew": "/'דשסזיור",
}

# The places in which each keyboard has those letters.
LATIN_LAYOUTS = {"French": "azsqxwhur", "German": "qwsaxyhur"}


def film(page, typed, places):
    page.start_afresh()
    frames = []
    for letter, place in zip(typed, places, strict=True):
        page.press(letter, place)
        frames.append((page.read(".game", "innerText"), page.read(".dinosaur", "outerHTML")))
    return frames


def every_key_does_what_it_does_on_a_us_keyboard(page):
    wanted = film(page, LETTERS, LETTERS)
    assert all(before != after for before, after in zip(wanted, wanted[1:]))
    for name, typed in OTHER_ALPHABETS.items():
        assert film(page, typed, LETTERS) == wanted, name
    for name, places in LATIN_LAYOUTS.items():
        assert film(page, LETTERS, places) == wanted, name


def a_sign_in_the_place_of_q_swings_the_tail(page):
    for typed in [";", "'", "/", "`"]:
        page.start_afresh()
        page.press(typed, "q")
        seen = page.read("#wriggles"), page.place_of(".club")
        assert seen == ("1", "translate(-2.000 1.000)"), (typed, seen)


def another_latin_letter_or_a_dead_key_does_nothing_in_the_place_of_q(page):
    page.start_afresh()
    for typed in ["f", "ä", "ı", "ə", "Dead"]:
        page.press(typed, "q")
        assert page.read("#wriggles") == "0", typed


with tempfile.TemporaryDirectory(ignore_cleanup_errors=True) as profile:
    page = Page(profile)
    try:
        the_tail_swings_on_a_russian_keyboard_and_a_french_one(page)
        every_key_does_what_it_does_on_a_us_keyboard(page)
        a_sign_in_the_place_of_q_swings_the_tail(page)
        another_latin_letter_or_a_dead_key_does_nothing_in_the_place_of_q(page)
    finally:
        page.close()
