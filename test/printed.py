#!/usr/bin/env -S python3 -B
"""Prints the guide and the template to PDFs, and counts their pages and measures what's on them."""
import base64
import re
import tempfile
import zlib

from chromium import Browser, Window, box

PAPERS = {"small": {"A4": (210, 297), "Letter": (215.9, 279.4)},
          "large": {"A3": (297, 420), "Tabloid": (279.4, 431.8)}}


def print_pages(window, width, height):
    """Returns each page's drawing commands."""
    reply = window.call("Page.printToPDF", paperWidth=width / 25.4, paperHeight=height / 25.4)
    pdf = base64.b64decode(reply["data"])

    def stream(number):
        start = pdf.index(b"stream\n", pdf.index(b"\n%s 0 obj" % number)) + len(b"stream\n")
        return zlib.decompressobj().decompress(pdf[start:start + 10_000_000]).decode("latin-1")

    return [stream(number) for number in re.findall(rb"/Contents (\d+) 0 R", pdf)]


def strokes(page):
    """Each one's commands, with their numbers as millimeters of paper.

    A browser shrinks a page that's too wide.
    """
    scales, path = [25.4 / 72], []
    for line in page.splitlines():
        *words, command = line.split() or [""]
        if command == "q":
            scales.append(scales[-1])
        elif command == "Q":
            scales.pop()
        elif command == "cm":
            scales[-1] *= float(words[0])
        elif command == "S":
            yield path
        is_path = command in ("re", "m", "l")
        path = [*path, (command, [float(it) * scales[-1] for it in words])] if is_path else []


def stroked_boxes(page):
    return [numbers[2:] for path in strokes(page) for command, numbers in path if command == "re"]


def check_bars(page):
    """Their lengths. Each is a line between two ticks."""
    return [path[3][1][0] - path[2][1][0] for path in strokes(page)
            if "".join(command for command, _ in path) == "mlmlml"]


def check_guide(window, title, bar, page_counts):
    window.click("Painting guide")
    window.expect_text(".paper h2", title)
    for name, size in PAPERS["small"].items():
        pages = print_pages(window, *size)
        [length] = check_bars(pages[0])
        assert abs(length - bar) < 0.1, f"{title} on {name} has a bar of {length:.2f} mm"
        assert len(pages) in page_counts, f"{title} on {name} has {len(pages)} pages"


def check(window, design, paper, sheets, piece):
    window.open_template(design, paper)
    for name, size in PAPERS[paper].items():
        where = f"{design['title']} on {name}"
        pages = print_pages(window, *size)
        assert len(pages) == 1 + sheets, f"{where} has {len(pages)} pages"
        for page in pages[1:]:
            assert any(abs(width - piece[0]) < 0.1 and abs(height - piece[1]) < 0.1
                       for width, height in stroked_boxes(page)), f"{where}: {stroked_boxes(page)}"


with tempfile.TemporaryDirectory(ignore_cleanup_errors=True) as profile, Browser(profile) as browser:
    window = Window(browser)
    check_guide(window, "Teddy Bear Telethon", 50, [2])

    # The table is as wide and as long as money and names can make it.
    milestones = [{"amount": 999_999_999 - i, "name": "W" * 40} for i in range(12)]
    rich = {"title": "Rich", "shape": [box(100, 0, 900, 1000)], "goal": 1_000_000_000, "steps": 24,
            "milestones": milestones}
    window.open_design(rich)
    check_guide(window, "Rich", 50, [2, 3])
    window.open_design({"title": "In inches", "shape": rich["shape"], "unit": "inch"})
    check_guide(window, "In inches", 50.8, [2])

    # This title takes the most lines above the map.
    panel = {"title": "W " + "W" * 25 + " " + "W" * 12,
             "shape": [box(100, 0, 900, 1000)], "height": 90_000}
    check(window, panel, "small", 16, (180, 240))
    check(window, {**panel, "title": "Larger"}, "large", 9, (250, 380))
    check(window, {**panel, "title": "Inches", "unit": "inch"}, "small", 20, (177.8, 228.6))
    check(window, {**panel, "title": "Larger inches", "unit": "inch"}, "large", 9, (254, 381))

    post = {"title": "The most sheets", "shape": [box(0, 0, 375, 1000)], "height": 480_000}
    check(window, post, "small", 200, (180, 240))

    window.open_template({**post, "title": "Too large", "height": 3_000_000}, "small")
    window.click("Scale guide")
    window.expect_text(".paper h2", "Too large")
    assert len(print_pages(window, *PAPERS["small"]["A4"])) == 2
