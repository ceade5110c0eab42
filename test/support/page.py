"""The built page with a long log in it, on the morning of Monday, March 1, 2027."""
import contextlib
import json
import sys
import tempfile
import time

from .chromium import Browser

MONDAY = 20_878
STAGES = ["flats", "shading", "effects"]
WEEKDAYS = [1, 2, 3, 4, 5]


def line_art(day, index):
    episode = {"panels": 50, "flats": 0, "shading": 0, "effects": 0}
    return {"day": day, "event": {"line_art": [index, episode]}}


def steady_log(weeks):
    """The same log as in site/src/long_logs.tests, as the page saves it."""
    first_monday = MONDAY - 7 * weeks
    journal = [line_art(first_monday - 1, 0)]
    for week in range(weeks):
        start = first_monday + 7 * week
        for day in range(start, start + 5):
            journal += [{"day": day, "event": {"finished": [week, it, 10]}} for it in STAGES]
        journal.append(line_art(start + 6, week + 1))

    colorists = {it: {"name": "", "guess": 14, "work_days": WEEKDAYS} for it in STAGES}
    series = {
        "title": "Steady",
        "first_number": 1,
        "usual_panels": 50,
        "line_art_days": 7,
        "schedule": {"first_release": first_monday + 25, "lead_days": 1, "notice_weeks": 2},
        "team": {"colorists": colorists},
    }
    return {"series": series, "journal": journal}


class Page(Browser):
    def wait_for(self, selector, text):
        deadline = time.monotonic() + 60
        while (shown := self.run(f"document.querySelector({selector!r})?.textContent")) != text:
            if time.monotonic() > deadline:
                sys.exit(f"{selector} should show {text!r}, and shows {shown!r}.")
            time.sleep(0.05)

    def await_drawing(self):
        self.run("new Promise(done => requestAnimationFrame(() => setTimeout(done)))")

    def click(self, label):
        has_label = f"it => (it.ariaLabel ?? it.textContent) == {label!r}"
        self.run(f"[...document.querySelectorAll('button')].find({has_label}).click()")
        self.await_drawing()

    def type_count(self, stage, count):
        self.run(f"document.querySelector('#tally-{stage} form input').focus()")
        self.call("Input.insertText", text=str(count))
        self.await_drawing()

    def step_down(self, stage):
        """Presses the left arrow on a slider, and sees that it moves by a tenth."""
        slider = f"document.querySelector('#trial-{stage} input')"
        tenths = int(self.run(f"{slider}.focus(), {slider}.value"))
        for way in ["rawKeyDown", "keyUp"]:
            self.call("Input.dispatchKeyEvent", type=way, key="ArrowLeft", windowsVirtualKeyCode=37)
        self.await_drawing()
        self.wait_for(f"#trial-{stage} output", f"{(tenths - 1) / 10} a day")


@contextlib.contextmanager
def open_log(address, log, before_loading=lambda page: None):
    with tempfile.TemporaryDirectory(ignore_cleanup_errors=True) as profile, Page(profile) as page:
        setup = f"""
            Date.now = () => Date.UTC(2027, 2, 1, 9) + Math.floor(performance.now());
            localStorage["buffer-log"] = {json.dumps(json.dumps(log))};
        """
        page.call("Emulation.setTimezoneOverride", timezoneId="UTC")
        page.call("Page.enable")
        page.call("Page.addScriptToEvaluateOnNewDocument", source=setup)
        before_loading(page)
        page.call("Page.navigate", url=address)
        page.wait_for("h1", log["series"]["title"])
        yield page
