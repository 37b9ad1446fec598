#!/usr/bin/env python3
"""Checks the built program's files for the example against a plain version written in Python.

The other tests run vector code a lane at a time, so this is what checks the real instructions.
"""
import functools
import glob
import itertools
import random

import pngs
import reports
from colors import lab, printed, rgb
from program import EXAMPLE_ARTWORK_FILE, EXAMPLE_JOB_FILE, read_job, report_of

SCREENS, TINTS = 5, 6


def distance(wanted, shown_on_shirts):
    l, a, b = lab(wanted)
    return sum((l - p) ** 2 + (a - q) ** 2 + (b - r) ** 2 for p, q, r in map(lab, shown_on_shirts))


job = read_job(EXAMPLE_JOB_FILE)
report = report_of(EXAMPLE_JOB_FILE, EXAMPLE_ARTWORK_FILE, SCREENS, "out", "--tints", str(TINTS))

stock = {ink["name"]: ink for ink in job["inks"]}
listed = reports.screens(report)
assert len(listed) == len(glob.glob("out/screen-*")) == SCREENS and listed[0].is_base, report
inks = [stock[screen.ink] for screen in listed]
masks = reports.read_masks(report, "out")
previews = [pngs.read(path)[2] for path in sorted(glob.glob("out/preview-*"))]
artwork = pngs.read(EXAMPLE_ARTWORK_FILE)[2]
exact = {rgb(entry["color"]): entry["ink"] for entry in job["exact"]}


@functools.cache
def on_shirts(recipe):
    colors = [rgb(shirt["color"]) for shirt in job["shirts"]]
    for ink, coverage in zip(inks, recipe):
        colors = [printed(color, ink, coverage) for color in colors]
    return colors


chosen, kinds = {}, set()
for i, recipe in enumerate(zip(*masks)):
    color, alpha = tuple(artwork[4 * i : 4 * i + 3]), artwork[4 * i + 3]
    assert [tuple(preview[3 * i : 3 * i + 3]) for preview in previews] == on_shirts(recipe), i
    if alpha == 0:
        kinds.add("transparent")
        assert not any(recipe), i
    elif color in exact:
        kinds.add("exact")
        assert list(recipe[1:]) == [alpha * (ink["name"] == exact[color]) for ink in inks[1:]], i
    elif alpha == 255:
        assert chosen.setdefault(color, recipe) == recipe, i
assert kinds == {"transparent", "exact"}

levels = [(tint * 255 + TINTS // 2) // TINTS for tint in range(TINTS + 1)]
recipes = [r for r in itertools.product(levels, repeat=SCREENS) if sum(map(bool, r[1:])) <= 3]
for color in random.Random(1).sample(sorted(chosen), 200):
    assert chosen[color] in recipes, color
    least = min(distance(color, on_shirts(recipe)) for recipe in recipes)
    assert distance(color, on_shirts(chosen[color])) == least, color

figures = reports.preview_figures(report)
for shirt, preview, figure in zip(job["shirts"], previews, figures, strict=True):
    total = 0
    for i, alpha in enumerate(artwork[3::4]):
        blend = [own * alpha + under * (255 - alpha) for own, under in zip(artwork[4 * i : 4 * i + 3], rgb(shirt["color"]))]
        total += alpha * distance(tuple(round(value / 255) for value in blend), [tuple(preview[3 * i : 3 * i + 3])])
    assert figure == f"{(total / sum(artwork[3::4])) ** 0.5 / 10:.2f}", report
