#!/usr/bin/env python3
"""Counts the work that a slider's step, a count and Undo take in the built page.

The work is how many blocks of JavaScript Chromium runs, which a busy machine doesn't change. To see
where it goes, run `stet profile` on a test in site/src/long_logs.tests.
"""
import os
import sys

from support.chromium import serve
from support.page import MONDAY, STAGES, WEEKDAYS, open_log, steady_log

# The most that each may take in a log of ten years, which is a tenth more than at commit aaf81ed.
# A new Stet may move the counts. If so, take them again from that commit.
SLIDER_LIMIT = 4_550_000
COUNT_LIMIT = 31_200_000
UNDO_LIMIT = 27_900_000


def start_counting(page):
    page.call("Profiler.enable")
    page.call("Profiler.startPreciseCoverage", callCount=True, detailed=True)


def work_of(page, action, *arguments):
    page.call("Profiler.takePreciseCoverage")
    action(*arguments)
    scripts = page.call("Profiler.takePreciseCoverage")["result"]
    return sum(block["count"] for it in scripts for fn in it["functions"] for block in fn["ranges"])


def work_by_step(address, log):
    """Each is the least of three, since a timer may go off during one."""
    with open_log(address, log, before_loading=start_counting) as page:
        counts, undos = [], []
        for _ in range(3):
            page.type_count("flats", 5)
            counts.append(work_of(page, page.click, "Log flats"))
            page.wait_for("#tally-flats dd", "9.0")
            undos.append(work_of(page, page.click, "Undo"))
            page.wait_for("#tally-flats dd", "10.0")

        page.click("Plan ahead")
        sliders = {it: min(work_of(page, page.step_down, it) for _ in range(3)) for it in STAGES}
        return {"count": min(counts), "undo": min(undos), **sliders}


def helped_log(days):
    """Eight weeks of work, in a log that began that many days ago, with a helper on every stage."""
    log = steady_log(8)
    log["journal"].insert(0, {"day": MONDAY - days, "event": {"none_finished": "flats"}})
    booking = {"name": "Jiwoo", "from": MONDAY - days, "through": MONDAY + 30, "guess": 6}
    log["series"]["team"]["bookings"] = [
        {**booking, "stage": stage, "work_days": WEEKDAYS} for stage in STAGES
    ]
    return log


def is_within(name, work, limit):
    # Far less means that Chromium has stopped counting, or that the limit should be lowered.
    verdict = "TOO MUCH" if work > limit else "TOO LITTLE" if work < limit / 10 else "ok"
    print(f"{verdict}: {name} took {work:,}, and may take {limit:,}.")
    return verdict == "ok"


def main():
    address = serve(os.environ["SITE"])
    work = work_by_step(address, steady_log(520))
    checks = [("in ten years, a count", work["count"], COUNT_LIMIT)]
    checks += [("in ten years, Undo", work["undo"], UNDO_LIMIT)]
    checks += [(f"in ten years, the {it} slider", work[it], SLIDER_LIMIT) for it in STAGES]

    # A slider changes nobody's past days, so its step mustn't grow with how many they have.
    few, many = (work_by_step(address, helped_log(days)) for days in [60, 3650])
    checks += [(f"in 3,650 days, the {it} slider", many[it], int(1.1 * few[it])) for it in STAGES]
    return 0 if all([is_within(*check) for check in checks]) else 1


if __name__ == "__main__":
    sys.exit(main())
