#!/usr/bin/env python3
"""Plants each mistake in planted_mistakes.txt in a copy of the project, and sees that it's caught.

Run it from the project's top. With words as arguments, it tries only the mistakes that have one.
"""
import shutil
import subprocess
import sys
import tempfile
from pathlib import Path
from typing import NamedTuple


class Mistake(NamedTuple):
    file: str
    check: str
    right: str
    wrong: str


def read_mistakes():
    text = Path(__file__).with_suffix(".txt").read_text()
    lines = [line for line in text.splitlines() if line and not line.startswith("#")]
    for heading, right, wrong in zip(lines[0::3], lines[1::3], lines[2::3]):
        file, check = heading.split(" by ")
        yield Mistake(file, check, right.removeprefix("- "), wrong.removeprefix("+ "))


def copy_project(folder):
    for name in subprocess.check_output(["git", "ls-files"], text=True).splitlines():
        (folder / name).parent.mkdir(parents=True, exist_ok=True)
        shutil.copy(name, folder / name)


def passes(folder, *arguments):
    return subprocess.run(["stet", *arguments], cwd=folder, capture_output=True).returncode == 0


def command_for(mistake):
    if mistake.check == "proof":
        return "prove", f"site/src/{mistake.file}"
    return "test", f"site/src/{mistake.check}"


def verdict(folder, mistake):
    path = folder / "site/src" / mistake.file
    source = path.read_text()
    if source.count(mistake.right) != 1:
        return "NOT FOUND ONCE"
    if not passes(folder, *command_for(mistake)):
        return "FAILS WITHOUT IT"

    path.write_text(source.replace(mistake.right, mistake.wrong))
    try:
        if not passes(folder, "check"):
            return "DOESN'T COMPILE"
        return "MISSED" if passes(folder, *command_for(mistake)) else "caught"
    finally:
        path.write_text(source)


def main(words):
    mistakes = [it for it in read_mistakes() if not words or any(w in " ".join(it) for w in words)]
    caught = 0
    with tempfile.TemporaryDirectory() as name:
        folder = Path(name)
        copy_project(folder)
        for mistake in mistakes:
            outcome = verdict(folder, mistake)
            caught += outcome == "caught"
            print(f"{outcome}: {mistake.file} by {mistake.check}: {mistake.wrong}", flush=True)

    print(f"{caught} of {len(mistakes)} were caught.")
    return 0 if mistakes and caught == len(mistakes) else 1


if __name__ == "__main__":
    sys.exit(main(sys.argv[1:]))
