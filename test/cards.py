#!/usr/bin/env -S python3 -B
"""Presses the cards of the built site in Chromium, once and then twice, and compares the two.

A page test can't aim a second press at whatever has come to lie under the first.
"""
import json, time

from chromium import run

GULLIES, STARTS = ["Gullies"], ["Gullies", "Make a gully"]
CARDS = "dialog li > button"

# Of a row of buttons, one is enough.
CONTROLS = "button:first-of-type, input, .handle:first-child, .picture, #verdict"

# All that a stray press could change.
STATE = """JSON.stringify([
    Object.entries(localStorage).filter(([key]) => !key.startsWith('stet:')).sort(),
    [...document.querySelectorAll('h2, #wriggles, [aria-pressed=true], :checked')]
        .map(it => it.textContent),
    document.querySelector('.picture').getBoundingClientRect().width,
    document.activeElement.cloneNode().outerHTML,
    getSelection().toString(),
])"""


def boxes(page, selector):
    return page.evaluate(f"""[...document.querySelectorAll({json.dumps(selector)})]
        .map(it => it.getBoundingClientRect())
        .map(it => [it.left, it.top, it.right, Math.min(it.bottom, innerHeight - 30)])""")


def state_of(page):
    next_frame = "new Promise(requestAnimationFrame)"
    page.call("Runtime.evaluate", expression=next_frame, awaitPromise=True)
    return page.evaluate(STATE)


def show(page, buttons):
    page.start_afresh()
    for words in buttons:
        page.click(words)
    page.wait_for("document.querySelector('dialog').getAnimations().length == 0")


def click(page, x, y, count):
    for kind in ("mousePressed", "mouseReleased"):
        page.send("Input.dispatchMouseEvent", type=kind, x=x, y=y, button="left", clickCount=count)


def tap(page, x, y, _):
    page.send("Input.dispatchTouchEvent", type="touchStart", touchPoints=[{"x": x, "y": y}])
    page.send("Input.dispatchTouchEvent", type="touchEnd", touchPoints=[])


def use(page, width, press):
    page.call("Emulation.setDeviceMetricsOverride", width=width, height=800, deviceScaleFactor=1,
              mobile=press is tap)
    page.call("Emulation.setTouchEmulationEnabled", enabled=press is tap)


def middle_of(box):
    return (box[0] + box[2]) / 2, (box[1] + box[3]) / 2


def shared_point(one, other):
    left, top = max(one[0], other[0]), max(one[1], other[1])
    right, bottom = min(one[2], other[2]), min(one[3], other[3])
    if right - left > 10 and bottom - top > 10:
        return middle_of([left, top, right, bottom])


def state_after(page, buttons, press, points):
    show(page, buttons)
    for count, (x, y) in enumerate(points):
        time.sleep(0.05 * count)
        press(page, x, y, count + 1)
    return state_of(page)


def stray_presses(page, buttons, press, slip):
    """Presses twice over each control that a card covers."""
    show(page, buttons)
    cards = boxes(page, CARDS)
    once = {0: state_after(page, buttons, press, [middle_of(cards[0])])}
    for control in boxes(page, CONTROLS):
        index = next((i for i, card in enumerate(cards) if shared_point(card, control)), None)
        if index is None:
            continue
        x, y = shared_point(cards[index], control)
        if index not in once:
            once[index] = state_after(page, buttons, press, [(x, y)])
        if state_after(page, buttons, press, [(x, y), (x + slip, y)]) != once[index]:
            yield f"a second {press.__name__} in {buttons[-1]}, at {x:.0f}, {y:.0f}"


def two_presses_do_what_one_does(page):
    found = []
    for width, press, slip in [(1280, click, 2), (390, tap, 12)]:
        use(page, width, press)
        for buttons in (GULLIES, STARTS):
            found += stray_presses(page, buttons, press, slip)
    assert not found, "\n".join(["these did something:"] + found)


def quick_presses_that_begin_on_the_draft_all_paint(page):
    for press in (click, tap):
        use(page, 1280, press)
        show(page, STARTS)
        x, y = middle_of(boxes(page, CARDS)[0])
        press(page, x, y, 1)
        page.wait_for("!!document.querySelector('#easel')")

        # They come at once, and the last is where the card was pressed.
        for count, across in enumerate([120, 60, 0]):
            press(page, x + across, y, count + 1)
        assert state_of(page).count("#") == 3, press.__name__


def a_held_enter_on_a_card_paints_nothing(page):
    states = []
    for repeats in (0, 3):
        show(page, STARTS)
        page.read(CARDS, "focus()")
        for count in range(1 + repeats):
            page.call("Input.dispatchKeyEvent", type="keyDown", key="Enter", code="Enter",
                      text="\r", autoRepeat=count > 0)
            page.wait_for("!!document.querySelector('#easel')")
        page.call("Input.dispatchKeyEvent", type="keyUp", key="Enter", code="Enter")
        states.append(state_of(page))
    assert states[0] == states[1]


run(
    two_presses_do_what_one_does,
    quick_presses_that_begin_on_the_draft_all_paint,
    a_held_enter_on_a_card_paints_nothing,
)
