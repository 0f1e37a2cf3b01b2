#!/usr/bin/env -S python3 -B
"""Drags the largest design that's allowed, and compares a frame's cost with that of a small one.

Then it makes that design's template.
"""
import math
import tempfile

from chromium import Browser, Window

FRAMES = 5


def ovals(count, points):
    def oval(x, y):
        turns = [2 * math.pi * i / points for i in range(points)]
        return {"points": [{"x": round(x + 60 * math.sin(turn)), "y": round(y - 90 * math.cos(turn))}
                           for turn in turns]}

    return {"title": f"{count} ovals",
            "shape": [oval(70 + 120 * (i % 8), 100 + 195 * (i // 8)) for i in range(count)]}


def seconds_used(window):
    """It's the time on the processor, which a busy machine doesn't add to."""
    metrics = window.call("Performance.getMetrics")["metrics"]
    return next(it["value"] for it in metrics if it["name"] == "ThreadTime")


def seconds_per_frame(window, design):
    def mouse(kind, across):
        window.call("Input.dispatchMouseEvent", type=kind, x=x + across, y=y, button="left",
                    buttons=0 if kind == "mouseReleased" else 1)
        window.run("new Promise(requestAnimationFrame)")

    window.open_design(design)
    outline = "document.querySelectorAll('.blank')[1].getAttribute('d')"
    before = window.run(outline)
    x, y = window.run("""(place => [place.x, place.y])(
        new DOMPoint(190, 100).matrixTransform(document.querySelector('#board').getScreenCTM()))""")
    mouse("mousePressed", 0)
    mouse("mouseMoved", 10)
    start = seconds_used(window)
    for frame in range(FRAMES):
        mouse("mouseMoved", 12 + 2 * frame)
    cost = (seconds_used(window) - start) / FRAMES
    mouse("mouseReleased", 30)
    assert window.run(outline) != before, "nothing was dragged"
    return cost


def check(window):
    window.call("Performance.enable")
    small, largest = [seconds_per_frame(window, ovals(count, 120)) for count in (2, 40)]

    # It has 20 times as many points.
    assert largest < 20 * small, f"a frame takes {largest:.3f} s, against {small:.3f} s"
    for screen in ["Painting guide", "Live show"]:
        window.click(screen)
        window.expect("document.querySelectorAll('main:not(:has(#board)) .blank').length", 40)

    # It's nearly as tall as a template can be, and has the most bands.
    milestones = [{"amount": 2000 + 8300 * i, "name": "Brick"} for i in range(12)]
    design = {**ovals(40, 120), "title": "Tall", "height": 280_000, "steps": 24,
              "milestones": milestones}
    start = seconds_used(window)
    window.open_template(design, "small")
    window.expect("document.querySelectorAll('.sheet-page').length", 192)
    cost = seconds_used(window) - start
    assert cost < 50 * largest, f"the template takes {cost:.2f} s, and a frame {largest:.3f} s"


if __name__ == "__main__":
    with tempfile.TemporaryDirectory(ignore_cleanup_errors=True) as profile, Browser(profile) as browser:
        check(Window(browser))
