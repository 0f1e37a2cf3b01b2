#!/usr/bin/env -S python3 -B
"""Draws tangles of parts and holes, and checks the pixels that each screen shows for them.

What to expect is worked out here from the design's corners, and not from the page's rules.
"""
import base64
import math
import random
import tempfile

from chromium import Browser, Window, give

RED = (0xE0, 0x34, 0x4B)
STEPS = 8

# Pixels this near to an outline or a mark, in the board's units, may be inked.
MARGIN = 8


def tangle(seed):
    """Its outlines run either way, cross themselves and each other, and stick out of the parts."""
    dice = random.Random(seed)

    def ring(is_hole):
        points = [{"x": dice.randint(0, 1000), "y": dice.randint(0, 1000), "is_corner": True}
                  for _ in range(dice.randint(3, 4 if is_hole else 6))]
        return {"points": points, "is_hole": is_hole}

    shape = [ring(is_hole) for is_hole in (False, True, False, False, True, False)]

    # The large gift is the whole goal, so that nothing is striped.
    return {"shape": shape, "title": f"Tangle {seed}", "goal": 1000, "steps": STEPS,
            "large_gift": 1000}


def sides(ring):
    corners = [(point["x"], point["y"]) for point in ring["points"]]
    return zip(corners, corners[1:] + corners[:1])


def crossings(ring, y):
    return [(x0 + (x1 - x0) * (y - y0) / (y1 - y0), 1 if y1 > y0 else -1)
            for (x0, y0), (x1, y1) in sides(ring) if (y0 <= y) != (y1 <= y)]


def is_painted(shape, x, y):
    around = [ring for ring in shape if sum(way for at, way in crossings(ring, y) if at < x)]
    return bool(around) and not any(ring["is_hole"] for ring in around)


def spans(shape, y):
    cuts = sorted(at for ring in shape for at, _ in crossings(ring, y))
    return [(a, b) for a, b in zip(cuts, cuts[1:]) if is_painted(shape, (a + b) / 2, y)]


def mark_ys(shape):
    """Where each even step's share of the area ends, to within a unit."""
    below = [0]
    for row in range(1000):
        below.append(below[-1] + sum(b - a for a, b in spans(shape, 999.5 - row)))
    return [1000.5 - next(row for row, area in enumerate(below) if area >= below[-1] * step / STEPS)
            for step in range(1, STEPS + 1)]


def paint_corners(shape):
    """The ends of each stretch of an outline that has paint on just one side."""
    edges = [edge for ring in shape for edge in sides(ring)]
    for (x0, y0), (x1, y1) in edges:
        dx, dy, cuts = x1 - x0, y1 - y0, {0, 1}
        for (x2, y2), (x3, y3) in edges:
            if slant := dx * (y3 - y2) - dy * (x3 - x2):
                cuts.add(min(max(((x2 - x0) * (y3 - y2) - (y2 - y0) * (x3 - x2)) / slant, 0), 1))
        cuts = sorted(cuts)
        for a, b in zip(cuts, cuts[1:]):
            x, y = x0 + dx * (a + b) / 2, y0 + dy * (a + b) / 2
            if len({is_painted(shape, x + way * dy, y - way * dx) for way in (-1e-9, 1e-9)}) == 2:
                yield from [(x0 + dx * end, y0 + dy * end) for end in (a, b)]


def is_near_outline(shape, x, y):
    def distance(x0, y0, x1, y1):
        along = ((x - x0) * (x1 - x0) + (y - y0) * (y1 - y0)) / ((x1 - x0) ** 2 + (y1 - y0) ** 2)
        along = min(max(along, 0), 1)
        return math.hypot(x - x0 - along * (x1 - x0), y - y0 - along * (y1 - y0))

    return any(distance(*a, *b) < MARGIN for ring in shape for a, b in sides(ring))


def photograph(window, drawing=".figure"):
    """Returns a function that gives the color at a place in the drawing's own units."""
    png = window.call("Page.captureScreenshot")["data"]
    width, scale, left, top, encoded = window.run(f"""(async () => {{
        const bytes = Uint8Array.from(atob('{png}'), letter => letter.charCodeAt(0))
        const image = await createImageBitmap(new Blob([bytes]))
        const canvas = new OffscreenCanvas(image.width, image.height).getContext('2d')
        canvas.drawImage(image, 0, 0)
        const pixels = canvas.getImageData(0, 0, image.width, image.height).data
        const place = document.querySelector('{drawing}').getScreenCTM()
        return [image.width, place.a, place.e, place.f, new Uint8Array(pixels.buffer).toBase64()]
    }})()""")
    pixels = base64.b64decode(encoded)

    def color_at(x, y):
        column, row = int(left + x * scale), int(top + y * scale)
        return tuple(pixels[4 * (row * width + column):][:3])

    return color_at


def check_gauge(screen, color_at, shape, marks, places):
    paper, half = color_at(-15, 500), marks[STEPS // 2 - 1]
    for x, y, has_paint in places:
        seen = {RED: "colored", paper: "bare"}.get(color_at(x, y), "waiting")
        wanted = "bare" if not has_paint else "colored" if y > half else "waiting"
        assert seen == wanted, f"{screen}: ({x}, {y}) is {seen}, and not {wanted}"

    # The top mark may only touch a tip, so it has no end to find.
    for y in marks[:-1]:
        end = max(b for near in (y - 1, y, y + 1) for _, b in spans(shape, near))
        for x in range(int(end) + MARGIN, 1000, 10):
            assert any(color_at(x, y + near) != paper for near in range(-3, 4)), \
                f"{screen}: the leader at y = {y} is missing at x = {x}"


def check_guide(color_at, marks, places):
    shades = {}
    for x, y, has_paint in places:
        if has_paint:
            shades.setdefault(sum(y < mark for mark in marks), set()).add(color_at(x, y))
    for band, colors in shades.items():
        assert len(colors) == 1 and colors not in ({(255, 255, 255)}, shades.get(band + 1)), \
            f"the guide's band {band + 1} isn't one shade of its own: {colors}"

    # The drawing only spans the paint.
    xs, ys = zip(*[(x, y) for x, y, has_paint in places if has_paint])
    for x, y, has_paint in places:
        if not has_paint and min(xs) < x < max(xs) and min(ys) < y < max(ys):
            assert color_at(x, y) == (255, 255, 255), f"the guide has paint at ({x}, {y})"


def check_template(window, design, marks, places):
    """Puts the sheets back in their places, by their names."""
    shape = design["shape"]
    rows = [row for row in range(1000) if any(b - a > 0.1 for a, b in spans(shape, row + 0.5))]
    xs, ys = zip(*paint_corners(shape))
    left, top, bottom = min(xs), rows[0], rows[-1] + 1

    # A tip that ends within half a row of those adds nothing to the height.
    top = min(ys) if min(ys) < top - 0.5 else top
    bottom = max(ys) if max(ys) > bottom + 0.5 else bottom
    millimeters = design["height"] / 100 / (bottom - top)
    sheets = {}
    for name in window.run("[...document.querySelectorAll('.piece')].map(it => it.textContent)"):
        window.run(f"""document.querySelector('.piece[aria-label="Sheet {name}"]')
            .dispatchEvent(new MouseEvent('click', {{ bubbles: true }}))""")
        window.expect_text("#shown-sheet .sheet-name", name)
        sheets[name] = photograph(window, "#shown-sheet .trim")

    widths = window.run("""[...document.querySelectorAll('.outline, .band-line')]
        .map(it => parseFloat(getComputedStyle(it).strokeWidth))""")
    assert 0 < min(widths) and max(widths) <= 0.5, f"lines to trace are {set(widths)} mm thick"

    def darkest(x, y, reach):
        """The darkest red within `reach` millimeters across. It's none near a border."""
        column, across = divmod((x - left) * millimeters, 180)
        row, up = divmod((bottom - y) * millimeters, 240)
        color_at = sheets.get(f"{int(row) + 1}{chr(ord('A') + int(column))}")
        assert color_at or not is_painted(shape, x, y), f"no sheet has the paint at ({x}, {y})"
        if color_at and 4 < across < 176 and 4 < up < 236:
            steps = round(reach * 5)
            return min(color_at(across + step / 5, near - up)[0]
                       for step in range(-steps, steps + 1) for near in (-0.3, 0, 0.3))

    for x, y, has_paint in places:
        if (red := darkest(x, y, 2.6)) is not None:
            assert red == 255 if has_paint else 170 < red < 255, f"({x}, {y}) has a red of {red}"

    # Along the outlines, there's ink just where the paint ends.
    seen = set()
    for ring in shape:
        for (x0, y0), (x1, y1) in sides(ring):
            for step in range(1, 30):
                x, y = x0 + (x1 - x0) * step / 30, y0 + (y1 - y0) * step / 30
                around = {is_painted(shape, x + reach * math.cos(turn), y + reach * math.sin(turn))
                          for reach in (0.01, 1, 2, 3) for turn in range(20)}
                beside = {is_painted(shape, x + way * (y1 - y0), y - way * (x1 - x0))
                          for way in (-1e-5, 1e-5)}
                if around != beside or any(abs(y - it) < MARGIN for it in marks):
                    continue
                if (red := darkest(x, y, 0.4)) is not None:
                    assert (red < 130) == (len(beside) == 2), f"({x}, {y}) has a red of {red}"
                    seen.add(frozenset(beside))
    assert len(seen) == 3, "there was no edge, no seam, or no hole off the paint"


def check_no_hairline(screen, color_at):
    """The bear's feet end above y = 975, and its arms are well clear of the board's sides."""
    paper = color_at(-15, 500)
    across = [near / 2 for near in range(-8, 9)]
    for along in range(10, 1000, 20):
        for x, y in [(along, 1000 + it) for it in across] + [(it, along) for it in across]:
            assert color_at(x, y) == paper, f"{screen}: there's a stray line at ({x}, {y})"


def check_first_visit(window):
    sizes = [(1400, 900), (1280, 720), (1366, 768), (1101, 833), (1920, 1080)]
    for screen in ["Design", "Live show"]:
        window.click(screen)
        if screen == "Live show":
            window.expect_text(".raised", "$0")
            window.run(give(37250))
            window.expect_text(".raised", "$37,250")
        hide(window, ".handles, .label")
        for width, height in sizes:
            window.resize(width, height)
            check_no_hairline(f"{screen} at {width} by {height}", photograph(window))


def hide(window, selector):
    window.run(f"document.querySelectorAll('{selector}').forEach(it => it.style.display = 'none')")


with tempfile.TemporaryDirectory(ignore_cleanup_errors=True) as profile, Browser(profile) as browser:
    check_first_visit(Window(browser))

with tempfile.TemporaryDirectory(ignore_cleanup_errors=True) as profile, Browser(profile) as browser:
    window = Window(browser)
    window.call("Emulation.setEmulatedMedia",
                features=[{"name": "prefers-reduced-motion", "value": "reduce"}])
    for seed in range(6):
        design = tangle(seed)
        shape = design["shape"]
        marks = mark_ys(shape)
        places = [(x, y, is_painted(shape, x, y))
                  for x in range(10, 1000, 20) for y in range(10, 1000, 20)
                  if not is_near_outline(shape, x, y) and all(abs(y - it) > MARGIN for it in marks)]
        assert sum(has_paint for _, _, has_paint in places) > 100

        # The slider starts at half the goal.
        window.open_design(design)
        hide(window, ".handles")
        check_gauge(f"tangle {seed}, Design", photograph(window), shape, marks, places)

        window.click("Live show")
        window.expect_text(".scoreboard h2", design["title"])
        if seed == 0:
            window.run(give(500))
        window.expect_text(".raised", "$500")
        hide(window, ".confetti")
        check_gauge(f"tangle {seed}, Live show", photograph(window), shape, marks, places)

        window.click("Painting guide")
        window.expect_text(".paper h2", design["title"])
        hide(window, ".grid, .band-number, .callout")
        check_guide(photograph(window), marks, places)

        if seed < 2:
            small = {**design, "title": f"Small tangle {seed}", "height": 45_000}
            window.open_template(small, "small")
            hide(window, ".band-number, .line-label, .leader")
            check_template(window, small, marks, places)
