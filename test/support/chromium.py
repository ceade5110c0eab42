"""Drives Chromium, for the checks that a page test can't make."""
import functools
import http.server
import json
import os
import signal
import subprocess
import sys
import threading


class QuietHandler(http.server.SimpleHTTPRequestHandler):
    def log_message(self, *_):
        pass


def serve(site):
    """Serves a built site until the script ends, and returns its address."""
    handler = functools.partial(QuietHandler, directory=site)
    server = http.server.ThreadingHTTPServer(("127.0.0.1", 0), handler)
    threading.Thread(target=server.serve_forever, daemon=True).start()
    return f"http://127.0.0.1:{server.server_port}/"


class Browser:
    """Has a blank tab open, and is killed at the end of its `with`."""

    def __init__(self, profile):
        commands, self.commands = os.pipe()
        self.replies, replies = os.pipe()
        chromium = os.environ.get("CHROME_PATH", "chromium")
        flags = f"--headless --no-sandbox --remote-debugging-pipe --user-data-dir={profile}"
        self.process = subprocess.Popen(
            ["bash", "-c", f"exec {chromium} {flags} 3<&{commands} 4>&{replies}"],
            pass_fds=(commands, replies),
            start_new_session=True,
            stderr=subprocess.DEVNULL,
        )
        os.close(commands)
        os.close(replies)
        self.unread, self.session = b"", {}

    def __enter__(self):
        target = self.call("Target.createTarget", url="about:blank")
        self.session = self.call("Target.attachToTarget", flatten=True, **target)
        return self

    def __exit__(self, *_):
        os.killpg(self.process.pid, signal.SIGKILL)
        self.process.wait()

    def call(self, method, **params):
        command = {"id": 1, "method": method, "params": params, **self.session}
        os.write(self.commands, json.dumps(command).encode() + b"\0")
        while True:
            while b"\0" not in self.unread:
                self.unread += os.read(self.replies, 65536) or sys.exit("Chromium has stopped.")
            message, self.unread = self.unread.split(b"\0", 1)
            if "id" in (reply := json.loads(message)):
                return reply["result"]

    def run(self, script):
        """Returns what the script comes to in the page, once any promise is kept."""
        reply = self.call("Runtime.evaluate", expression=script, awaitPromise=True)
        if "exceptionDetails" in reply:
            sys.exit(f"{script} failed: {reply['result'].get('description')}")
        return reply["result"].get("value")
