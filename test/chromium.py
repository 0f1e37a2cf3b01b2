"""Drives the built site in Chromium, for what a page test can't see: pixels, crashes and races."""
import fcntl
import functools
import http.server
import json
import os
import shutil
import signal
import subprocess
import threading
import time


class QuietHandler(http.server.SimpleHTTPRequestHandler):
    def log_message(self, *_):
        pass


@functools.cache
def site_address():
    handler = functools.partial(QuietHandler, directory=os.environ["SITE"])
    server = http.server.ThreadingHTTPServer(("127.0.0.1", 0), handler)
    threading.Thread(target=server.serve_forever, daemon=True).start()
    return f"http://127.0.0.1:{server.server_port}/"


class Browser:
    """Keeps its storage in the folder `profile`. It's killed, as in a crash, when its block ends."""

    def __init__(self, profile):
        program = os.environ.get("CHROME_PATH") or shutil.which("chromium")
        assert program, "Put chromium on PATH, or set CHROME_PATH."
        (its_input, commands), (replies, its_output) = os.pipe(), os.pipe()

        # Chromium wants its ends as 3 and 4, so they're first moved clear of those.
        ends = [fcntl.fcntl(end, fcntl.F_DUPFD_CLOEXEC, 10) for end in (its_input, its_output)]
        self.process = subprocess.Popen(
            [program, "--headless", "--no-sandbox", "--remote-debugging-pipe",
             f"--user-data-dir={profile}"],
            preexec_fn=lambda: (os.dup2(ends[0], 3), os.dup2(ends[1], 4)),
            close_fds=False, stderr=subprocess.DEVNULL, start_new_session=True)
        for end in [its_input, its_output, *ends]:
            os.close(end)
        self.commands, self.replies = open(commands, "wb"), open(replies, "rb", buffering=0)
        self.unread, self.last_id = b"", 0

    def __enter__(self):
        return self

    def __exit__(self, *_):
        os.killpg(self.process.pid, signal.SIGKILL)
        self.process.wait()

    def call(self, method, params, **session):
        self.last_id += 1
        command = {"id": self.last_id, "method": method, "params": params, **session}
        self.commands.write(json.dumps(command).encode() + b"\0")
        self.commands.flush()
        while True:
            while b"\0" not in self.unread:
                more = self.replies.read(1 << 20)
                assert more, "Chromium has stopped."
                self.unread += more
            text, self.unread = self.unread.split(b"\0", 1)
            reply = json.loads(text)
            if reply.get("id") == self.last_id:
                assert "error" not in reply, reply
                return reply["result"]


class Window:
    def __init__(self, browser):
        self.browser = browser
        target = browser.call("Target.createTarget", {"url": "about:blank", "newWindow": True})
        self.session = browser.call("Target.attachToTarget", {**target, "flatten": True})
        self.resize(1280, 1100)
        self.call("Page.navigate", url=site_address())

        # The first screen comes as HTML, and only the script can change it.
        self.click("Draw a part")
        self.expect("!!document.querySelector('.drawing')", True)
        self.click("Reshape")

    def call(self, method, **params):
        return self.browser.call(method, params, **self.session)

    def resize(self, width, height):
        self.call("Emulation.setDeviceMetricsOverride",
                  width=width, height=height, deviceScaleFactor=1, mobile=False)

    def run(self, script):
        reply = self.call("Runtime.evaluate", expression=script, awaitPromise=True,
                          returnByValue=True)
        assert "exceptionDetails" not in reply, reply
        return reply["result"].get("value")

    def expect(self, script, wanted):
        """Waits for the script to give this value."""
        deadline = time.monotonic() + 20
        while (found := self.run(script)) != wanted:
            assert time.monotonic() < deadline, f"{script} is {found!r}, and not {wanted!r}"
            time.sleep(0.05)

    def expect_text(self, selector, wanted):
        self.expect(f"document.querySelector({json.dumps(selector)})?.textContent", wanted)

    def click(self, label):
        self.expect(f"!!{button(label)}", True)
        self.run(f"{button(label)}.click()")

    def open_design(self, design):
        title = "document.querySelector('.sidebar input[maxlength]').value"
        file = f"new File([{json.dumps(json.dumps(design))}], 'design.json')"
        self.click("Design")
        self.expect("!!document.querySelector('.top-bar input')", True)
        is_first_visit = self.run(title) == "Teddy Bear Telethon"
        self.run(f"""{{
            const field = document.querySelector('.top-bar input'), chosen = new DataTransfer()
            chosen.items.add({file})
            field.files = chosen.files
            field.dispatchEvent(new Event('change', {{ bubbles: true }}))
        }}""")
        if not is_first_visit:
            self.click("Replace")
        self.expect(title, design["title"])

    def open_template(self, design, paper):
        self.open_design(design)
        self.click("Painting guide")
        self.click("Full-size template")
        self.expect("!!document.querySelector('.paper-choice')", True)
        self.run(f"""{{
            const field = document.querySelector('.paper-choice select')
            field.value = '{paper}'
            field.dispatchEvent(new Event('change', {{ bubbles: true }}))
        }}""")


def box(left, top, right, bottom, is_hole=False):
    corners = [(left, top), (right, top), (right, bottom), (left, bottom)]
    return {"points": [{"x": x, "y": y, "is_corner": True} for x, y in corners], "is_hole": is_hole}


def button(label):
    return ("[...document.querySelectorAll('button')]"
            f".find(it => it.textContent.trim() == {json.dumps(label)})")


def give(amount):
    """A script that enters a gift in the live show."""
    return f"""{{
        const field = document.querySelector('[aria-label=Gift]')
        field.value = '{amount}'
        field.dispatchEvent(new Event('input', {{ bubbles: true }}))
        field.form.requestSubmit()
    }}"""
