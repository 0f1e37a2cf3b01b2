#!/usr/bin/env -S python3 -B
"""Two windows enter gifts at the same moments, and every gift has to count."""
import tempfile
import time

from chromium import Browser, Window, give

with tempfile.TemporaryDirectory(ignore_cleanup_errors=True) as profile, Browser(profile) as browser:
    windows = [Window(browser), Window(browser)]
    for window in windows:
        window.click("Live show")
        window.expect_text(".raised", "$0")

    start = time.time() * 1000 + 500
    for window, gift in zip(windows, [1, 100]):
        window.run(f"""for (let i = 0; i < 20; i++) {{
            setTimeout(() => {give(gift)}, {start} + 100 * i - Date.now())
        }}""")

    for window in windows:
        window.expect_text(".raised", "$2,020")
