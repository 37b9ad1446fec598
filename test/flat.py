"""Runs the built program on flat artwork, with the example's inks and base."""
import json
import os
import re
import subprocess
import tempfile

import pngs

with open(os.path.join(os.path.dirname(os.path.abspath(__file__)), "..", "example", "job.json")) as file:
    EXAMPLE = json.load(file)

BLACK, SAND, WHITE = (
    {"name": name, "color": color} for name, color in [("black", "#141416"), ("sand", "#d9c9a8"), ("white", "#ffffff")])


def run(areas, shirts, screens, *options, **job):
    """Returns the report. `areas` has the number of pixels of each color, as rrggbb or rrggbbaa."""
    row = b"".join(bytes.fromhex(color.ljust(8, "f")) * count for color, count in areas.items())
    with tempfile.TemporaryDirectory(dir=".") as folder:
        pngs.write(f"{folder}/art.png", len(row) // 4, 1, 6, [b"\0" + row])
        with open(f"{folder}/job.json", "w") as file:
            json.dump({**EXAMPLE, "shirts": shirts, "exact": [], **job}, file)
        return subprocess.check_output(
            [os.environ["PROGRAM"], f"{folder}/job.json", f"{folder}/art.png", "--screens", str(screens),
             "--out", f"{folder}/out", *options], encoding="utf-8")


def expect_plan(report, delta_e, inks):
    assert re.search(r"^> +\d+ +(\S+)  (.*)", report, re.MULTILINE).groups() == (delta_e, inks), report
