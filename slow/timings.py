#!/usr/bin/env -S python3 -B
"""Prints the timings that README.md gives. It takes a few minutes, so the gate doesn't run it.

    stet build && SITE=site/tmp/site slow/timings.py
"""
import pathlib
import random
import sys
import tempfile
import time

sys.path.insert(0, str(pathlib.Path(__file__).parent.parent / "test"))
from chromium import Browser, Window
from largest import ovals, seconds_per_frame


def zigzags():
    """Forty outlines of 120 points, whose edges all run the board's height and cross each other."""
    chance = random.Random(1)

    def zigzag():
        return {"points": [{"x": chance.randint(0, 1000), "y": 1000 * (i % 2), "is_corner": True}
                           for i in range(120)]}

    return {"title": "Zigzags", "shape": [zigzag() for _ in range(40)]}


def seconds_until_drawn(window, step):
    start = time.monotonic()
    step()
    window.run("new Promise(done => requestAnimationFrame(() => setTimeout(done)))")
    return time.monotonic() - start


def time_design(window, design):
    opening = seconds_until_drawn(window, lambda: window.open_design(design))
    guide = seconds_until_drawn(window, lambda: window.click("Painting guide"))
    template = seconds_until_drawn(window, lambda: window.click("Full-size template"))
    sheets = window.run("document.querySelectorAll('.sheet-page').length")
    print(f"{design['title']}: {opening:.1f} s to open, {guide:.1f} s for the guide, "
          f"and {template:.1f} s for a template of {sheets} sheets", flush=True)


with tempfile.TemporaryDirectory(ignore_cleanup_errors=True) as profile, Browser(profile) as browser:
    window = Window(browser)
    window.call("Performance.enable")
    print(f"The largest drag: {1 / seconds_per_frame(window, ovals(40, 120)):.1f} frames a second")
    time_design(window, {**ovals(40, 120), "title": "Tall ovals", "height": 280_000, "steps": 24})
    time_design(window, zigzags())
