"""Drives the built site in a real Chromium, for what a page test can't do: tabs that run at the
same time, a page that glides, high contrast, a restart of the browser's graphics, and a saved
picture that's slow to come."""

import base64
import fcntl
import functools
import http.server
import json
import os
import pathlib
import shutil
import subprocess
import sys
import tempfile
import threading
import time

PATIENCE = 60  # Seconds. Only a failing test waits this long.

# A box is [left, top, width, height].
BOX = "(box => [box.x, box.y, box.width, box.height])"


def until(condition, what):
    """Waits until the condition gives something true, and returns that."""
    deadline = time.monotonic() + PATIENCE
    while not (answer := condition()):
        assert time.monotonic() < deadline, f"gave up waiting until {what}"
        time.sleep(0.05)
    return answer


class Refused(Exception):
    """Chromium's answer to a command was an error."""


class Files(http.server.SimpleHTTPRequestHandler):
    def do_GET(self):
        if self.path.endswith(".js"):
            time.sleep(self.server.script_delay)
        super().do_GET()

    def log_message(self, *_):
        pass


class Browser:
    """A fresh Chromium and a server for the site, for use in a `with` statement."""

    def __init__(self, *flags):
        program = os.environ.get("CHROME_PATH") or shutil.which("chromium")
        if not program:
            pathlib.Path(os.environ["SKIP_FILE"]).write_text("Chromium wasn't found.")
            sys.exit(0)

        files = functools.partial(Files, directory=os.environ["SITE"])
        self.server = http.server.ThreadingHTTPServer(("127.0.0.1", 0), files)
        self.server.script_delay = 0
        threading.Thread(target=self.server.serve_forever, daemon=True).start()
        self.origin = f"http://127.0.0.1:{self.server.server_port}"

        # Chromium reads commands from descriptor 3, and answers on 4.
        self.folder = pathlib.Path(tempfile.mkdtemp())
        its_input, self.commands = os.pipe()
        self.answers, its_output = os.pipe()
        ends = [fcntl.fcntl(end, fcntl.F_DUPFD, 5) for end in (its_input, its_output)]
        self.process = subprocess.Popen(
            ["bash", "-c", f'exec "$@" 3<&{ends[0]} 4>&{ends[1]}', "bash", program, "--headless",
             "--no-sandbox", "--remote-debugging-pipe", f"--user-data-dir={self.folder}/profile",
             *flags],
            pass_fds=ends, stdout=subprocess.DEVNULL, stderr=subprocess.DEVNULL)
        for end in (its_input, its_output, *ends):
            os.close(end)
        self.unread = b""
        self.calls = 0
        self.downloads = self.folder / "downloads"
        self.call("Browser.setDownloadBehavior", behavior="allow", downloadPath=str(self.downloads))

    def __enter__(self):
        return self

    def __exit__(self, *_):
        os.close(self.commands)  # Chromium quits when this pipe is closed.
        self.process.wait(PATIENCE)
        os.close(self.answers)
        self.server.shutdown()
        shutil.rmtree(self.folder, ignore_errors=True)

    def call(self, method, session=None, **params):
        self.calls += 1
        command = {"id": self.calls, "method": method, "params": params}
        if session:
            command["sessionId"] = session
        os.write(self.commands, json.dumps(command).encode() + b"\0")
        while True:
            pieces = [self.unread]
            while b"\0" not in pieces[-1]:
                pieces.append(os.read(self.answers, 1 << 20))
                assert pieces[-1], "Chromium has stopped"
            text, self.unread = b"".join(pieces).split(b"\0", 1)
            answer = json.loads(text)
            if answer.get("id") == self.calls:
                if "error" in answer:
                    raise Refused(f"{method}: {answer['error']['message']}")
                return answer["result"]

    def start_tab(self, path="/", background=False):
        """Opens a tab, and doesn't wait for its page."""
        created = self.call("Target.createTarget", url=self.origin + path, background=background)
        return Tab(self, created["targetId"])

    def open(self, album=None):
        """Opens the page with nothing saved, or with just this album in the older form."""
        tab = self.start_tab("/licenses.txt")
        tab.wait_for_page("location.pathname == '/licenses.txt'")
        tab.run("localStorage.clear()")
        if album:
            tab.run(f"localStorage.album = {json.dumps(json.dumps(album))}")
        tab.call("Page.navigate", url=self.origin)
        return tab.loaded()


class Tab:
    def __init__(self, browser, target):
        self.browser = browser
        self.target = target
        attached = browser.call("Target.attachToTarget", targetId=target, flatten=True)
        self.call = functools.partial(browser.call, session=attached["sessionId"])

    def run(self, script):
        answer = self.call("Runtime.evaluate", expression=script, returnByValue=True,
                           awaitPromise=True)
        assert "exceptionDetails" not in answer, f"{script}: {answer['result']}"
        return answer["result"].get("value")

    def each(self, selector, script):
        """Runs the script for each match, which it knows as `it`."""
        return self.run(f"[...document.querySelectorAll({json.dumps(selector)})].map(it => {script})")

    def texts(self, selector):
        return self.each(selector, "it.textContent.trim()")

    def boxes(self, selector):
        return self.each(selector, f"{BOX}(it.getBoundingClientRect())")

    def wait_for_page(self, script):
        def is_there():
            try:
                return self.run(script)
            except Refused:  # It can't answer while one page gives way to the next.
                return False

        until(is_there, script)

    def loaded(self):
        """Waits until the page is drawn, and has followed any link."""
        self.wait_for_page("!window.isStale && !location.hash && !!document.querySelector('main')")
        return self

    def reload(self):
        self.run("window.isStale = true")
        self.call("Page.reload")
        return self.loaded()

    def close(self):
        self.browser.call("Target.closeTarget", targetId=self.target)

    def click(self, label):
        self.run(f"""[...document.querySelectorAll("button")]
            .find(it => (it.ariaLabel ?? it.textContent.trim()) == {json.dumps(label)}).click()""")

    def set(self, label, value):
        self.each(f'input[aria-label="{label}"]', f"""(it.value = {json.dumps(value)},
            it.dispatchEvent(new Event("input", {{ bubbles: true }})))""")

    def resize(self, width, height, scale=1, mobile=False):
        self.call("Emulation.setDeviceMetricsOverride", width=width, height=height,
                  deviceScaleFactor=scale, mobile=mobile)

    def has_download(self):
        return any(self.browser.downloads.glob("*.png"))

    def take_download(self):
        """Waits for a saved picture, and gives its name and samples of it."""
        until(self.has_download, "a picture is saved")
        [file] = self.browser.downloads.glob("*.png")
        picture = Screen(self, file.read_bytes())
        file.unlink()
        return file.name, picture.samples([0, 0, picture.width, picture.width])

    def screenshot(self):
        return base64.b64decode(self.call("Page.captureScreenshot")["data"])


class Screen:
    """A picture of the tab as it is now, or else a PNG file's. The browser decodes it."""

    def __init__(self, tab, file=None):
        tab.run("document.getAnimations().forEach(it => it.finish())")
        self.scale = tab.run("devicePixelRatio")
        png = json.dumps(base64.b64encode(file or tab.screenshot()).decode())
        self.width, pixels = tab.run(f"""(async () => {{
            const picture = await createImageBitmap(new Blob([Uint8Array.fromBase64({png})]))
            const pen = new OffscreenCanvas(picture.width, picture.height)
                .getContext("2d", {{ willReadFrequently: true }})
            pen.drawImage(picture, 0, 0)
            const {{ data }} = pen.getImageData(0, 0, picture.width, picture.height)
            return [picture.width, new Uint8Array(data.buffer).toBase64()]
        }})()""")
        self.pixels = base64.b64decode(pixels)

    def at(self, x, y):
        start = 4 * (int(y * self.scale) * self.width + int(x * self.scale))
        return tuple(self.pixels[start:start + 3])

    def within(self, box):
        left, top, width, height = box
        return [self.at(left + x / self.scale, top + y / self.scale)
                for y in range(int(height * self.scale)) for x in range(int(width * self.scale))]

    def samples(self, box):
        left, top, width, height = box
        return [self.at(left + width * (x + 0.5) / 16, top + height * (y + 0.5) / 16)
                for x in range(16) for y in range(16)]


def are_alike(one, other):
    """Compares the samples of two pictures, whose edges may have been smoothed differently."""
    far = sum(max(abs(a - b) for a, b in zip(*pair)) > 12 for pair in zip(one, other))
    return far < 0.15 * len(one)


def ready_game():
    """An older save whose window 1 has two snapshots and the right stack, still untried."""
    album = json.loads(pathlib.Path("site/src/rules/samples/album.json").read_text())
    answer = [{"sheets": sheets, "grain": grain}
              for sheets, grain in [(3, 90), (7, 105), (9, 135), (3, 0)]]
    album["games"][0] = {"picture": "sailboat", "hidden": answer, "stack": answer,
                         "snapshots": [{"bottom": 0, "top": 90}, {"bottom": 30, "top": 120}]}
    return {**album, "best_stars": [0] * 6, "last_opened": "sailboat"}
