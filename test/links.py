#!/usr/bin/env -S python3 -B
"""Copies and opens links in the built site, in Chromium.

A page test can't have the browser refuse to copy, or type half of an emoji.
"""
import json, re

from chromium import run

SAVED = "JSON.stringify([{...localStorage}, {...sessionStorage}])"


def keep_the_brink_as(page, name):
    page.start_afresh()
    for words in ["Gullies", "Make a gully", "The Brink"]:
        page.click(words)
    field = "document.querySelector('[aria-label=Name]')"
    page.wait_for(f"!!{field}")
    page.evaluate(f"{field}.value = {json.dumps(name)}")
    page.evaluate(f"{field}.dispatchEvent(new Event('input', {{bubbles: true}}))")
    page.click("Keep")
    page.click("Gullies")
    page.wait_for("!!document.querySelector('.chores')")


def copy_link(page):
    page.click("Copy link")
    page.wait_for("!!document.querySelector('.chores input')")
    return page.read(".chores input", "value")


def any_name_has_a_short_link_that_opens_with_it(page):
    for typed in ["🦕" * 30, "\ufeffmarked", " spaced ", "nul\0", "half \ud83e", "\udd95" * 30]:
        keep_the_brink_as(page, typed)
        name, link = page.read("#yours strong"), copy_link(page)
        assert name == re.sub("[\ud800-\udfff]", "\ufffd", typed), ascii(name)
        assert re.fullmatch(r"[A-Za-z0-9_=-]{1,300}", link.partition("#")[2]), link
        page.start_afresh()
        page.call("Page.navigate", url="about:blank")
        page.call("Page.navigate", url=link)
        page.wait_for(f"document.querySelector('h2')?.textContent === {json.dumps(name)}")


def a_link_that_cannot_be_copied_is_brought_into_view(page):
    page.call("Emulation.setDeviceMetricsOverride", width=1280, height=800, deviceScaleFactor=1,
              mobile=False)
    keep_the_brink_as(page, "Brink")
    page.evaluate("navigator.clipboard.writeText = () => Promise.reject(new Error('refused'))")
    page.evaluate("document.execCommand = () => false")
    page.read(".chores button", "scrollIntoView({block: 'end'})")
    before = page.evaluate(SAVED)
    copy_link(page)
    assert page.read(".chores small") == "Copy it from here:"
    page.wait_for("""(() => {
        const [list, words, field] = ['.popup', '.chores small', '.chores input']
            .map(selector => document.querySelector(selector).getBoundingClientRect())
        return list.top <= words.top && field.bottom <= list.bottom
    })()""")
    assert page.evaluate(SAVED) == before


run(
    any_name_has_a_short_link_that_opens_with_it,
    a_link_that_cannot_be_copied_is_brought_into_view,
)
