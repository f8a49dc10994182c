#!/usr/bin/env -S python3 -B
"""Asks Chromium for its own undo and redo in the maker, in every way and from every kind of place.

A page test has no Edit menu, and can't say where on the keyboard a key is.
"""
import json

from chromium import run

NAME = "[aria-label=Name]"
CTRL, SHIFT = 2, 8


def shortcut(typed, place, modifiers):
    def hold(page):
        key = dict(key=typed, code="Key" + place, windowsVirtualKeyCode=ord(place),
                   modifiers=modifiers)
        for count in range(3):
            page.call("Input.dispatchKeyEvent", type="rawKeyDown", autoRepeat=count > 0, **key)
        page.call("Input.dispatchKeyEvent", type="keyUp", **key)
    return hold


def menu(command):
    """This runs the browser's command with no key that the page knows, as its Edit menu does."""
    return lambda page: page.call("Input.dispatchKeyEvent", type="rawKeyDown", commands=[command])


WAYS = {
    "Ctrl+Z": shortcut("z", "Z", CTRL),
    "Ctrl+Z, in Russian": shortcut("я", "Z", CTRL),
    "Undo in the menu": menu("undo"),
    "Undo by an extension": lambda page: page.evaluate("document.execCommand('undo')"),
    "Ctrl+Shift+Z": shortcut("Z", "Z", CTRL | SHIFT),
    "Ctrl+Y": shortcut("y", "Y", CTRL),
    "Redo in the menu": menu("redo"),
}

PLACES = {
    "the picture": lambda page: page.read("#easel", "focus()"),
    "a button": lambda page: page.read(".kit button", "focus()"),
    "nowhere": lambda page: page.read(NAME, "blur()"),
    "a dialog": lambda page: page.click("Help"),
}


def names_in(page):
    saved = json.loads(page.evaluate("localStorage.draft"))["name"]
    return page.read(NAME, "value"), saved


def name_a_draft(page):
    """This leaves the browser one edit to undo, and one to redo."""
    page.start_afresh()
    for words in ["Gullies", "Make a gully", "Blank, 20 by 12"]:
        page.click(words)
    page.wait_for("document.activeElement.id == 'easel'")
    page.read(NAME, "focus()")
    page.call("Input.insertText", text="My 5 cliffs")
    page.read(NAME, "setSelectionRange(0, 0)")
    page.call("Input.insertText", text="Not ")
    menu("undo")(page)
    assert names_in(page) == ("My 5 cliffs", "My 5 cliffs")


def only_the_field_with_the_focus_is_undone(page):
    found = []
    for place, go_there in PLACES.items():
        for way, ask in WAYS.items():
            name_a_draft(page)
            go_there(page)
            ask(page)
            if names_in(page) != ("My 5 cliffs", "My 5 cliffs"):
                found.append(f"{way}, with the focus on {place}, gave {names_in(page)}")
    assert not found, "\n".join(["the name changed:"] + found)


def in_the_field_each_way_still_works(page):
    for (way, ask), name in zip(WAYS.items(), [""] * 4 + ["Not My 5 cliffs"] * 3, strict=True):
        name_a_draft(page)
        page.read("#easel", "focus()")
        page.read(NAME, "focus()")
        ask(page)
        assert names_in(page) == (name, name), (way, names_in(page))


run(
    in_the_field_each_way_still_works,
    only_the_field_with_the_focus_is_undone,
)
