"""Runs the built program and Chromium for the scripts beside this file. It isn't a test itself."""
import os
import shutil
import subprocess
import sys
from collections import namedtuple
from pathlib import Path

LARGEST_SEED = 2**56

# These are in millimeters. A printer needs a margin on every side.
PAPERS = {"A4": (210, 297), "Letter": (215.9, 279.4)}
MARGIN = 10

# What a run printed. `name` is a puzzle's code or a set's name, and only a set has `rows`.
# `files` has the puzzle's path and then the key's.
Made = namedtuple("Made", "name summary rows files")


def make(**options):
    """Runs the program. For example, make(seed=7, hide=[2, 4]) passes --seed 7 --hide 2,4."""
    command = [os.environ["PROGRAM"]]
    for name, value in options.items():
        command += [f"--{name}", ",".join(map(str, value)) if name == "hide" else str(value)]
    summary, *rows, puzzle_file, key_file = subprocess.check_output(command, text=True).splitlines()
    assert len(rows) == options.get("pupils", 0), command
    return Made(summary.split()[1], summary, rows, [puzzle_file, key_file])


def skip(reason):
    """Ends a script that can't run on this machine."""
    Path(os.environ["SKIP_FILE"]).write_text(reason)
    sys.exit()


def run_chromium(page, *flags):
    """Opens a file in Chromium and returns what that printed, or skips the script if there's no Chromium."""
    browser = shutil.which("chromium") or shutil.which("chromium-browser") or shutil.which("google-chrome")
    if not browser:
        skip("Chromium isn't installed")
    # Chromium's sandbox can't start as root, and it only opens the scripts' own pages.
    usual = "--headless --no-sandbox --disable-background-networking --user-data-dir=profile".split()
    command = [browser, *usual, *flags, page.absolute().as_uri()]
    shown = subprocess.run(command, capture_output=True, text=True, timeout=120)
    assert shown.returncode == 0, shown.stderr
    return shown.stdout
