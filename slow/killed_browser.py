#!/usr/bin/env python3
"""Logs two counts in Chromium, kills it, and sees that both are there when it starts again.

Run it from the project's top. A page test can't kill its browser, so this drives one by itself.
"""
import subprocess
import sys
import tempfile
import time

sys.path.append("test")
from support.chromium import Browser, serve


class Tally(Browser):
    def visit(self, address):
        self.call("Page.navigate", url=address)
        time.sleep(3)

    def on_card(self, selector, script):
        return self.run(f"document.querySelector('#tally-flats {selector}').{script}")

    def queue(self):
        return int(self.on_card("dl div:nth-child(2) dd", "textContent"))

    def log(self, count):
        self.on_card("form input", "focus()")
        self.call("Input.insertText", text=str(count))
        time.sleep(0.3)
        self.on_card("form button", "click()")


def main():
    subprocess.run(["stet", "build"], check=True)
    address = serve("site/tmp/site")

    with tempfile.TemporaryDirectory(ignore_cleanup_errors=True) as profile:
        with Tally(profile) as browser:
            browser.visit(address)
            expected = browser.queue() - 3

            # Chromium writes the first save to disk within seconds, and puts off the next.
            browser.log(1)
            time.sleep(8)
            browser.log(2)
            time.sleep(2)

        with Tally(profile) as browser:
            browser.visit(address)
            found = browser.queue()

    print(f"The queue for flats should have {expected} panels, and has {found}.")
    return 0 if found == expected else 1


if __name__ == "__main__":
    sys.exit(main())
