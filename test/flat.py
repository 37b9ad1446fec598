"""Runs the built program on flat artwork, with the example's inks and base."""
import contextlib
import json
import os
import re
import subprocess
import tempfile

import pngs

with open(os.path.join(os.path.dirname(os.path.abspath(__file__)), "..", "example", "job.json")) as file:
    EXAMPLE = json.load(file)

BLACK, SAND, WHITE = (
    {"name": name, "color": color} for name, color in [("black", "#141416"), ("sand", "#d9c9a8"), ("white", "#ffffff")])
NAVY_SHIRT = {"name": "navy", "color": "#1c2848"}
SCARLET = {"color": "#c8102e", "ink": "scarlet"}


def stock(*names):
    return [ink for ink in EXAMPLE["inks"] if ink["name"] in names]


@contextlib.contextmanager
def output(rows, shirts, screens, *options, extra=b"", **job):
    """Gives the report and the output folder. A pixel of a row is rrggbb or rrggbbaa."""
    stored = [b"\0" + b"".join(bytes.fromhex(color.ljust(8, "f")) for color in row) for row in rows]
    with tempfile.TemporaryDirectory(dir=".") as folder:
        pngs.write(f"{folder}/art.png", len(rows[0]), len(rows), 6, stored, extra=extra)
        with open(f"{folder}/job.json", "w") as file:
            json.dump({**EXAMPLE, "shirts": shirts, "exact": [], **job}, file)
        report = subprocess.check_output(
            [os.environ["PROGRAM"], f"{folder}/job.json", f"{folder}/art.png", "--screens", str(screens),
             "--out", f"{folder}/out", *options], encoding="utf-8")
        yield report, f"{folder}/out"


def print_rows(rows, shirts, screens, *options, **job):
    """Returns the report, and each mask's coverages."""
    with output(rows, shirts, screens, *options, **job) as (report, out):
        names = re.findall(r"screen-\S+", report)
        return report, [[255 - level for level in pngs.read(f"{out}/{name}")[2]] for name in names]


def run(areas, shirts, screens, *options, **job):
    """Returns the report. `areas` has the number of pixels of each color, as rrggbb or rrggbbaa."""
    row = [color for color, count in areas.items() for _ in range(count)]
    return print_rows([row], shirts, screens, *options, **job)[0]


def expect_plan(report, delta_e, inks):
    assert re.search(r"^> +\d+ +(\S+)  (.*)", report, re.MULTILINE).groups() == (delta_e, inks), report
