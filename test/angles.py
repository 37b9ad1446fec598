#!/usr/bin/env python3
"""Checks that the built program's films print as previewed, or that its report says they may not."""
import collections
import itertools
import math

import pngs
import reports
from colors import lab, printed, rgb
from flat import BLACK, EXAMPLE_JOB, output
from program import EXAMPLE_ARTWORK_FILE, EXAMPLE_JOB_FILE, report_of

INKS = {ink["name"]: ink for ink in EXAMPLE_JOB["inks"]}

# Five films are printed dot by dot. Each square is 200 of their pixels wide, inside a margin of 300.
row = [color for color in ["caf54f", "2e220a", "71b88d", "6d0d85", "8b6354"] for _ in range(100)]
with output([row] * 100, [BLACK], 5, "--lpi", "50", extra=pngs.resolution(11811)) as (report, out):
    listed = reports.screens(report)
    films = [[f"{bits:01600b}" for bits in pngs.read_film(f"{out}/{screen.film}")[2]] for screen in listed]
    preview = pngs.read(f"{out}/preview-1-black.png")[2]
assert len(films) == 5 and preview[300:303].hex() == "2d2108", report

for square in range(5):
    total = [0, 0, 0]
    spots = ((x, y) for y in range(300, 500) for x in range(300 + 200 * square, 500 + 200 * square))
    for dots, count in collections.Counter(tuple(film[y][x] for film in films) for x, y in spots).items():
        color = rgb(BLACK["color"])
        for screen, dot in zip(listed, dots):
            color = printed(color, INKS[screen.ink], 255 * int(dot))
        total = [so_far + count * own for so_far, own in zip(total, color)]
    average, shown = tuple(round(own / 200**2) for own in total), tuple(preview[300 * square :][:3])
    assert math.dist(lab(average), lab(shown)) / 10 < (1 if square == 1 else 1.5), (square, average, shown)

# The warnings come right after the list of screens.
for screens, options, pairs in [(6, [], []), (7, [], [(1, 7)]), (4, ["--angles", "0,45,90,0"], [(1, 3), (1, 4)])]:
    report = report_of(EXAMPLE_JOB_FILE, EXAMPLE_ARTWORK_FILE, screens, f"out-{screens}", "--lpi", "50", *options)
    warnings = [f"Screens {a} and {b} share an angle, so their tints may not print as previewed." for a, b in pairs]
    assert list(itertools.takewhile(bool, report.splitlines()))[1 + screens :] == warnings, report
    assert report.count("angle") == len(pairs), report
