#!/usr/bin/env -S python3 -B
"""Plays the built site in Chromium, on keyboards of other layouts.

A page test can't say where on the keyboard a key is, so this sends the browser's own key events.
"""
from chromium import run


def the_tail_swings_on_a_russian_keyboard_and_a_french_one(page):
    for typed, place in [("й", "q"), ("q", "a")]:
        page.start_afresh()
        page.press(typed, place)
        seen = page.read("#wriggles"), page.place_of(".club"), page.place_of(".head")
        assert seen == ("1", "translate(-2.000 1.000)", "translate(5.000 0.000)"), (typed, seen)


# Every key that the game uses. In The Brink, each of them changes what's shown, in this order.
LETTERS = "qwsaxzhur"

# What each keyboard types in the places of those letters.
OTHER_ALPHABETS = {
    "Russian": "йцыфчяргк",
    "Russian, with Caps Lock": "ЙЦЫФЧЯРГК",
    "Serbian": "љњсаџѕхур",
    "Arabic": "ضصسشءئاعق",
    "Georgian": "ქწსახზჰურ",
    "Thai": "ๆไหฟปผ้ีพ",
    "Hindi": "ौैेोंॆपही",
    "Greek": ";ςσαχζηθρ",
    "Hebrew": "/'דשסזיור",
}

# The places in which each keyboard has those letters.
LATIN_LAYOUTS = {"French": "azsqxwhur", "German": "qwsaxyhur"}


def film(page, typed, places):
    page.start_afresh()
    frames = []
    for letter, place in zip(typed, places, strict=True):
        page.press(letter, place)
        frames.append((page.read(".game", "innerText"), page.read(".dinosaur", "outerHTML")))
    return frames


def every_key_does_what_it_does_on_a_us_keyboard(page):
    wanted = film(page, LETTERS, LETTERS)
    assert all(before != after for before, after in zip(wanted, wanted[1:]))
    for name, typed in OTHER_ALPHABETS.items():
        assert film(page, typed, LETTERS) == wanted, name
    for name, places in LATIN_LAYOUTS.items():
        assert film(page, LETTERS, places) == wanted, name


def a_sign_in_the_place_of_q_swings_the_tail(page):
    for typed in [";", "'", "/", "`"]:
        page.start_afresh()
        page.press(typed, "q")
        seen = page.read("#wriggles"), page.place_of(".club")
        assert seen == ("1", "translate(-2.000 1.000)"), (typed, seen)


def another_latin_letter_or_a_dead_key_does_nothing_in_the_place_of_q(page):
    page.start_afresh()
    for typed in ["f", "ä", "ı", "ə", "Dead"]:
        page.press(typed, "q")
        assert page.read("#wriggles") == "0", typed


run(
    the_tail_swings_on_a_russian_keyboard_and_a_french_one,
    every_key_does_what_it_does_on_a_us_keyboard,
    a_sign_in_the_place_of_q_swings_the_tail,
    another_latin_letter_or_a_dead_key_does_nothing_in_the_place_of_q,
)
