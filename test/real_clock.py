#!/usr/bin/env python3
"""Checks that the film doesn't move the built page, with Chromium on its own clock.

When a chef that has the focus changes places, Chromium scrolls to it the next time that the page is
measured. A page test measures after every step, so it can't see that happen late.
What holds the page still is in site/src/steady.stet.
"""
import functools
import http.server
import json
import os
import shutil
import subprocess
import tempfile
import threading
import time
import unittest

SCENE = "document.querySelector('[role=tab][aria-selected=true]')?.textContent"


class Files(http.server.SimpleHTTPRequestHandler):
    def log_message(self, *_):
        pass


class Chromium:
    """Speaks the DevTools protocol, which Chromium hears on descriptor 3 and answers on 4."""

    def __init__(self, profile):
        program = os.environ.get("CHROME") or os.environ.get("CHROME_PATH") or shutil.which("chromium")
        flags = ["--headless", "--no-sandbox", "--remote-debugging-pipe", f"--user-data-dir={profile}"]
        self.process = subprocess.Popen(
            ["sh", "-c", 'exec "$@" 3<&0 4>&1 </dev/null >/dev/null', "sh", program, *flags],
            stdin=subprocess.PIPE,
            stdout=subprocess.PIPE,
            stderr=subprocess.DEVNULL,
        )
        self.session = {}
        target = self.call("Target.createTarget", url="about:blank")
        self.session = self.call("Target.attachToTarget", flatten=True, **target)
        self.call("Emulation.setFocusEmulationEnabled", enabled=True)

    def call(self, method, **params):
        request = {"id": 1, "method": method, "params": params, **self.session}
        self.process.stdin.write(json.dumps(request).encode() + b"\0")
        self.process.stdin.flush()
        while True:
            text = b""
            while (byte := self.process.stdout.read(1)) != b"\0":
                assert byte, "Chromium has gone"
                text += byte
            if "id" in (reply := json.loads(text)):
                return reply["result"]

    def value(self, script):
        return self.call("Runtime.evaluate", expression=script)["result"].get("value")

    def wait_for(self, scene):
        deadline = time.monotonic() + 120
        while self.value(SCENE) != scene:
            assert time.monotonic() < deadline, f"{scene} never came"
            time.sleep(0.5)

    def press(self, key):
        for kind in ["keyDown", "keyUp"]:
            self.call("Input.dispatchKeyEvent", type=kind, key=key)

    def close(self):
        self.process.terminate()
        self.process.communicate()


class RealClock(unittest.TestCase):
    def test_the_film_leaves_a_reader_at_the_case_files(self):
        subprocess.run(["stet", "build"], check=True, capture_output=True)
        files = functools.partial(Files, directory="site/tmp/site")
        server = self.enterContext(http.server.ThreadingHTTPServer(("127.0.0.1", 0), files))
        threading.Thread(target=server.serve_forever, daemon=True).start()
        self.addCleanup(server.shutdown)
        tab = Chromium(self.enterContext(tempfile.TemporaryDirectory(ignore_cleanup_errors=True)))
        self.addCleanup(tab.close)

        size = {"width": 1440, "height": 900, "deviceScaleFactor": 1, "mobile": False}
        tab.call("Emulation.setDeviceMetricsOverride", **size)
        tab.call("Page.navigate", url=f"http://127.0.0.1:{server.server_port}/")
        tab.wait_for("The Door")
        tab.value("document.querySelector('[aria-label=\"Five Fingers\"]').focus()")
        tab.press("p")
        tab.wait_for("The Sink")
        time.sleep(1)
        tab.value("scrollTo(0, 1000)")
        tab.wait_for("The Pie Case")
        self.assertEqual(tab.value("scrollY"), 1000)
        self.assertEqual(tab.value("document.activeElement.ariaLabel"), "Five Fingers")


unittest.main()
