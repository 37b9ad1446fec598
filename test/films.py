#!/usr/bin/env python3
"""Checks the built program's films: their dots, their marks, and the largest that there can be."""
import glob
import math
import os

import pngs
from flat import WHITE, stock
from program import EXAMPLE_ARTWORK_FILE, EXAMPLE_JOB_FILE, report_of, run, write_job

write_job("job.json", {"shirts": [WHITE], "inks": stock("black")})


def write_gray(side, extra):
    pngs.write("art.png", side, side, 0, [b"\0" + b"\xa1" * side] * side, extra=extra, level=1)


def as_text(width, rows):
    return [f"{row:0{width}b}" for row in rows]


def centers_of_dots(rows):
    left = {complex(x, -y) for y, row in enumerate(rows) for x, pixel in enumerate(row) if pixel == "1"}
    while left:
        dot = [left.pop()]
        for pixel in dot:
            touching = left & {pixel + complex(x, y) for x in (-1, 0, 1) for y in (-1, 0, 1)}
            left -= touching
            dot += touching
        yield sum(dot) / len(dot)


# A flat tint gets its share of dots, in rows that rise to the right.
write_gray(300, pngs.resolution(11811))
assert "screen-1-black.png  film-1-black.png\n" in report_of("job.json", "art.png", 1, "flat", "--lpi", "50")
assert set(pngs.read("flat/screen-1-black.png")[2]) == {255 - 102}
width, per_meter, rows = pngs.read_film("flat/film-1-black.png")
assert (width, len(rows), per_meter) == (1200, 1200, 23622)
middle = [row[300:900] for row in as_text(width, rows[300:900])]
assert 0.38 <= "".join(middle).count("1") / 600**2 <= 0.42
centers = list(centers_of_dots(middle))
assert 2450 <= len(centers) <= 2650, len(centers)
start = min(centers, key=lambda center: abs(center - complex(50, -400)))
for step in range(40):
    wanted = start + 12 * step * complex(math.cos(math.radians(22.5)), math.sin(math.radians(22.5)))
    assert min(abs(center - wanted) for center in centers) < 1, step

write_gray(300, b"")
refused = run("job.json", "art.png", 1, "refused", "--lpi", "50")
assert refused.returncode == 1 and "no physical resolution" in refused.stderr and not os.path.exists("refused")

# The example's films follow its masks, and their margins only differ by their names.
report_of(EXAMPLE_JOB_FILE, EXAMPLE_ARTWORK_FILE, 3, "sunset", "--lpi", "45", "--dots", "10-90", "--tints", "10")
names, margins = set(), set()
for path in glob.glob("sunset/screen-*"):
    levels, (width, per_meter, rows) = pngs.read(path)[2], pngs.read_film(path.replace("screen-", "film-"))
    assert (width, len(rows), per_meter) == (4968, 4968, 9 * 2835)
    for y in range(480):
        solid, bare = (
            int("".join(str(int(level == wanted)) * 9 for level in levels[480 * y : 480 * y + 480]), 2) << 324
            for wanted in (0, 255))
        assert all(row & solid == solid and row & bare == 0 for row in rows[324 + 9 * y : 333 + 9 * y]), (path, y)

    film = as_text(width, rows)
    assert all(film[y][x] == "1" for x, y in [(2484, 162), (2484, 4806), (162, 2484), (4806, 2484)])
    names.add(tuple(row[:2400] for row in film[:324]))
    margins.add((*(row[2400:] for row in film[:324]), *(row[:324] + row[-324:] for row in film[324:]), *film[-324:]))
assert len(names) == 3 and len(margins) == 1

# The largest film has the tint's share in its furthest square inch.
write_gray(2450, pngs.resolution(1969))
report_of("job.json", "art.png", 1, "largest", "--lpi", "85", "--angles", "45")
width, _, rows = pngs.read_film("largest/film-1-black.png")
assert width == len(rows) == 30000
assert 0.38 <= sum(row[-900:-300].count("1") for row in as_text(width, rows[-900:-300])) / 600**2 <= 0.42
