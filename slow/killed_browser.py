#!/usr/bin/env python3
"""Logs two counts in Chromium, kills it, and sees that both are there when it starts again.

Run it from the project's top. A page test can't kill its browser, so this drives one by itself.
"""
import functools
import http.server
import json
import os
import signal
import subprocess
import sys
import tempfile
import threading
import time


class QuietHandler(http.server.SimpleHTTPRequestHandler):
    def log_message(self, *_):
        pass


class Browser:
    """Has the page open, and is killed at the end of its `with`."""

    def __init__(self, profile, address):
        commands, self.commands = os.pipe()
        self.replies, replies = os.pipe()
        chromium = os.environ.get("CHROME_PATH", "chromium")
        flags = f"--headless --no-sandbox --remote-debugging-pipe --user-data-dir={profile}"
        self.process = subprocess.Popen(
            ["bash", "-c", f"exec {chromium} {flags} 3<&{commands} 4>&{replies}"],
            pass_fds=(commands, replies),
            start_new_session=True,
            stderr=subprocess.DEVNULL,
        )
        os.close(commands)
        os.close(replies)
        self.address, self.unread, self.session = address, b"", {}

    def __enter__(self):
        target = self.call("Target.createTarget", url=self.address)
        self.session = self.call("Target.attachToTarget", flatten=True, **target)
        time.sleep(3)
        return self

    def __exit__(self, *_):
        os.killpg(self.process.pid, signal.SIGKILL)
        self.process.wait()

    def call(self, method, **params):
        command = {"id": 1, "method": method, "params": params, **self.session}
        os.write(self.commands, json.dumps(command).encode() + b"\0")
        while True:
            while b"\0" not in self.unread:
                self.unread += os.read(self.replies, 65536) or sys.exit("Chromium has stopped.")
            message, self.unread = self.unread.split(b"\0", 1)
            if "id" in (reply := json.loads(message)):
                return reply["result"]

    def on_card(self, selector, script):
        expression = f"document.querySelector('#tally-flats {selector}').{script}"
        return self.call("Runtime.evaluate", expression=expression)["result"].get("value")

    def queue(self):
        return int(self.on_card("dl div:nth-child(2) dd", "textContent"))

    def log(self, count):
        self.on_card("form input", "focus()")
        self.call("Input.insertText", text=str(count))
        time.sleep(0.3)
        self.on_card("form button", "click()")


def main():
    subprocess.run(["stet", "build"], check=True)
    handler = functools.partial(QuietHandler, directory="site/tmp/site")
    server = http.server.ThreadingHTTPServer(("127.0.0.1", 0), handler)
    threading.Thread(target=server.serve_forever, daemon=True).start()
    address = f"http://127.0.0.1:{server.server_port}/"

    with tempfile.TemporaryDirectory(ignore_cleanup_errors=True) as profile:
        with Browser(profile, address) as browser:
            expected = browser.queue() - 3

            # Chromium writes the first save to disk within seconds, and puts off the next.
            browser.log(1)
            time.sleep(8)
            browser.log(2)
            time.sleep(2)

        with Browser(profile, address) as browser:
            found = browser.queue()

    print(f"The queue for flats should have {expected} panels, and has {found}.")
    return 0 if found == expected else 1


if __name__ == "__main__":
    sys.exit(main())
