#!/usr/bin/env python3
"""Times a slider's step, a count and Undo in Chromium, and sees that none is slower than it was.

Run it from the project's top, and give it the commit to compare with. A machine's speed drifts, so
the two versions take turns at every step. A figure is the page's busy time for one step, as the
middle of the runs and their range.
"""
import subprocess
import sys
import tempfile
from collections import defaultdict
from statistics import median

sys.path.append("test")
from support.chromium import serve
from support.page import open_log, steady_log

RUNS = 5

# A version that's compared with itself comes within this.
SPREAD = 1.1


def build(folder):
    built = subprocess.run(["stet", "build"], cwd=folder, capture_output=True, text=True)
    if built.returncode != 0:
        sys.exit(built.stdout + built.stderr)
    return serve(f"{folder}/site/tmp/site")


def busy_ms(page, action, *arguments):
    def so_far():
        metrics = page.call("Performance.getMetrics")["metrics"]
        return next(it["value"] for it in metrics if it["name"] == "TaskDuration")

    start = so_far()
    action(*arguments)
    return 1000 * (so_far() - start)


def timed_steps(page):
    """Takes one step at a time, and yields its name and how long it took."""
    page.call("Performance.enable")
    for _ in range(12):
        page.type_count("flats", 5)
        yield "a count", busy_ms(page, page.click, "Log flats")
        page.wait_for("#tally-flats dd", "9.0")
        yield "Undo", busy_ms(page, page.click, "Undo")
        page.wait_for("#tally-flats dd", "10.0")

    page.click("Plan ahead")
    for stage in ["shading", "flats"]:
        for _ in range(60):
            yield f"the {stage} slider", busy_ms(page, page.step_down, stage)
        page.click("Use the real paces")


def run_both(earlier, present, log):
    """Yields each step's name and its two times. The first third of its turns are to warm up."""
    turns = defaultdict(list)
    with open_log(earlier, log) as old_page, open_log(present, log) as new_page:
        for (step, was), (_, now) in zip(timed_steps(old_page), timed_steps(new_page)):
            turns[step].append((was, now))
    for step, pairs in turns.items():
        yield step, [median(times) for times in zip(*pairs[len(pairs) // 3 :])]


def summary(times):
    return f"{median(times):.0f} ms ({min(times):.0f} to {max(times):.0f})"


def count_slower(earlier, present, years):
    runs = defaultdict(list)
    for _ in range(RUNS):
        for step, pair in run_both(earlier, present, steady_log(52 * years)):
            runs[step].append(pair)

    slower = 0
    for step, pairs in runs.items():
        ratio = median(now / was for was, now in pairs)
        slower += ratio > SPREAD
        verdict = "SLOWER" if ratio > SPREAD else "no slower"
        was, now = map(summary, zip(*pairs))
        print(f"{verdict}: {years} years, {step}: was {was}, is {now}, {ratio:.0%}", flush=True)
    return slower


def main(commit):
    with tempfile.TemporaryDirectory() as folder:
        files = subprocess.check_output(["git", "archive", commit])
        subprocess.run(["tar", "x", "-C", folder], input=files, check=True)
        earlier, present = build(folder), build(".")
        return 1 if sum(count_slower(earlier, present, years) for years in [5, 10]) else 0


if __name__ == "__main__":
    sys.exit(main(sys.argv[1]) if len(sys.argv) == 2 else __doc__)
