"""Runs the built program on flat artwork, with the example's inks and base."""
import contextlib
import tempfile

import pngs
import program
import reports

EXAMPLE_JOB = program.read_job(program.EXAMPLE_JOB_FILE)

BLACK, SAND, WHITE = (
    {"name": name, "color": color} for name, color in [("black", "#141416"), ("sand", "#d9c9a8"), ("white", "#ffffff")])
NAVY_SHIRT = {"name": "navy", "color": "#1c2848"}
SCARLET = {"color": "#c8102e", "ink": "scarlet"}


def stock(*names):
    return [ink for ink in EXAMPLE_JOB["inks"] if ink["name"] in names]


@contextlib.contextmanager
def output(rows, shirts, screens, *options, extra=b"", **job):
    """Gives the report and the output folder. A pixel of a row is rrggbb or rrggbbaa."""
    stored = [b"\0" + b"".join(bytes.fromhex(color.ljust(8, "f")) for color in row) for row in rows]
    with tempfile.TemporaryDirectory(dir=".") as folder:
        pngs.write(f"{folder}/art.png", len(rows[0]), len(rows), 6, stored, extra=extra)
        program.write_job(f"{folder}/job.json", {**EXAMPLE_JOB, "shirts": shirts, "exact": [], **job})
        out = f"{folder}/out"
        yield program.report_of(f"{folder}/job.json", f"{folder}/art.png", screens, out, *options), out


def print_rows(rows, shirts, screens, *options, **job):
    """Returns the report, and each mask's coverages."""
    with output(rows, shirts, screens, *options, **job) as (report, out):
        return report, reports.read_masks(report, out)


def report_on_areas(areas, shirts, screens, *options, **job):
    """`areas` has the number of pixels of each color, as rrggbb or rrggbbaa."""
    row = [color for color, count in areas.items() for _ in range(count)]
    return print_rows([row], shirts, screens, *options, **job)[0]
