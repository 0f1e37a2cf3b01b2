#!/usr/bin/env -S python3 -B
"""The browser is killed two seconds after some work, and has to come back with all of it."""
import tempfile
import time

from chromium import Browser, Window, give

WEDGE = {
    "title": "Wedge",
    "shape": [{"points": [{"x": x, "y": y, "is_corner": True}
                          for x, y in [(0, 0), (900, 0), (0, 900)]]}],
}


def enter_gifts(window):
    window.click("Live show")
    window.expect_text(".raised", "$0")
    for gift in [200, 30, 4]:
        window.run(give(gift))
    window.click("Take back $4")
    expect_gifts(window)


def expect_gifts(window):
    window.click("Live show")
    window.expect_text(".raised", "$230")


def draw(window):
    window.open_design(WEDGE)


def expect_drawing(window):
    window.expect("document.querySelector('.blank').getAttribute('d')", "M0 0L900 0L0 900Z")


for work, expect_work in [(enter_gifts, expect_gifts), (draw, expect_drawing)]:
    with tempfile.TemporaryDirectory(ignore_cleanup_errors=True) as profile:
        with Browser(profile) as browser:
            work(Window(browser))
            time.sleep(2)
        with Browser(profile) as browser:
            expect_work(Window(browser))
