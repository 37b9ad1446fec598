#!/usr/bin/env python3
"""Asks the built program for each screen that it quotes, up to the largest plan that it can compare."""
import os
import re
import subprocess

EXAMPLE = os.path.join(os.path.dirname(os.path.abspath(__file__)), "..", "example")


def run(screens):
    return subprocess.run(
        [os.environ["PROGRAM"], f"{EXAMPLE}/job.json", f"{EXAMPLE}/sunset.png", "--screens", str(screens),
         "--least-gain", "0", "--out", f"out-{screens}"], capture_output=True, encoding="utf-8")


for screens in [1, 4, 14]:
    fewer, more = run(screens), run(screens + 1)
    assert fewer.returncode == more.returncode == 0, fewer.stderr + more.stderr
    quoted = re.search(r"^>.*\n +(\d.*)\n\nOne more screen would lower", fewer.stdout, re.MULTILINE)
    given = re.search(r"^> +(.*)", more.stdout, re.MULTILINE)
    assert quoted[1] == given[1], fewer.stdout + more.stdout

assert more.stdout.endswith("One more screen would make too many mixtures to compare.\n"), more.stdout
assert run(16).returncode == 1
