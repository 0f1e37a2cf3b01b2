#!/usr/bin/env -S python3 -B
"""Drags the largest design that's allowed, and compares a frame's cost with that of a small one."""
import math
import tempfile

from chromium import Browser, Window

FRAMES = 5


def ovals(count, points):
    def oval(x, y):
        turns = [2 * math.pi * i / points for i in range(points)]
        return {"points": [{"x": round(x + 60 * math.sin(turn)), "y": round(y - 90 * math.cos(turn))}
                           for turn in turns]}

    return {"title": f"{count} ovals",
            "shape": [oval(70 + 120 * (i % 8), 100 + 195 * (i // 8)) for i in range(count)]}


def seconds_per_frame(window, design):
    """It's the time on the processor, which a busy machine doesn't add to."""
    def seconds():
        metrics = window.call("Performance.getMetrics")["metrics"]
        return next(it["value"] for it in metrics if it["name"] == "ThreadTime")

    def mouse(kind, across):
        window.call("Input.dispatchMouseEvent", type=kind, x=x + across, y=y, button="left",
                    buttons=0 if kind == "mouseReleased" else 1)
        window.run("new Promise(requestAnimationFrame)")

    window.open_design(design)
    outline = "document.querySelectorAll('.blank')[1].getAttribute('d')"
    before = window.run(outline)
    x, y = window.run("""(place => [place.x, place.y])(
        new DOMPoint(190, 100).matrixTransform(document.querySelector('#board').getScreenCTM()))""")
    mouse("mousePressed", 0)
    mouse("mouseMoved", 10)
    start = seconds()
    for frame in range(FRAMES):
        mouse("mouseMoved", 12 + 2 * frame)
    cost = (seconds() - start) / FRAMES
    mouse("mouseReleased", 30)
    assert window.run(outline) != before, "nothing was dragged"
    return cost


with tempfile.TemporaryDirectory(ignore_cleanup_errors=True) as profile, Browser(profile) as browser:
    window = Window(browser)
    window.call("Performance.enable")
    small, largest = [seconds_per_frame(window, ovals(count, 120)) for count in (2, 40)]

    # It has 20 times as many points.
    assert largest < 20 * small, f"a frame takes {largest:.3f} s, against {small:.3f} s"
    for screen in ["Painting guide", "Live show"]:
        window.click(screen)
        window.expect("document.querySelectorAll('main:not(:has(#board)) .blank').length", 40)
