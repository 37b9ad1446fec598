#!/usr/bin/env python3
"""Writes the artwork that the program is timed on, to go with job.json: make_load.py FOLDER [SEED]

painted.png is grainy, with about a million colors and soft edges. logo.png has five flat colors
with blended edges. Both fill a shirt front, and are filtered and compressed as a paint program would.
"""
import functools
import math
import multiprocessing
import os
import random
import sys

sys.path.insert(0, os.path.join(os.path.dirname(os.path.abspath(__file__)), "..", "test"))
import pngs

WIDTH, HEIGHT, STEP, GRAIN = 3600, 4800, 8, 1.3
SEED = int(sys.argv[2]) if len(sys.argv) > 2 else 1
SCARLET, GOLD = (0xC8, 0x10, 0x2E), (0xFF, 0xB8, 0x1C)  # The job's exact colors.

rng = random.Random(SEED)
PAINTS = [[rng.randrange(45, 220) for _ in range(3)] for _ in range(14)]
STROKES = [
    (rng.uniform(0, WIDTH), rng.uniform(0, HEIGHT), rng.uniform(200, 700), rng.choice(PAINTS))
    for _ in range(45)
]
NOISE = [round(rng.gauss(0, GRAIN)) for _ in range(1 << 18)]


@functools.lru_cache(2)
def paint_across(y):
    """The blend of the strokes at every STEP pixels of a row, drawn out to every pixel."""
    knots = []
    for x in range(0, WIDTH + STEP, STEP):
        u, v = x + 90 * math.sin(y / 130), y + 90 * math.sin(x / 170)
        shares = [((u - cx) ** 2 + (v - cy) ** 2 + size * size / 3) ** -4 for cx, cy, size, _ in STROKES]
        light = (1 + 0.12 * math.sin(u / 45 + v / 70)) / sum(shares)
        knots.append([light * sum(s * stroke[3][c] for s, stroke in zip(shares, STROKES)) for c in range(3)])
    return [[a + (b - a) * i / STEP for a, b in zip(*pair)] for pair in zip(knots, knots[1:]) for i in range(STEP)]


def painted(y):
    row, paint, grain = bytearray(4 * WIDTH), paint_across(y - y % 2), random.Random(y).choices(NOISE, k=3 * WIDTH)
    for x in range(WIDTH):
        u, v = 2 * x / WIDTH - 1, 2 * y / HEIGHT - 1
        inside = 0.92 + 0.04 * math.sin(9 * math.atan2(u, v)) - (u**4 + v**4) ** 0.25
        if inside > 0:
            color = [min(255, max(0, int(paint[x][c]) + grain[3 * x + c])) for c in range(3)]
            if 3700 < y < 3900 and 900 < x < 2700 and x % 200 < 130:
                color = SCARLET if x < 1800 else GOLD
            row[4 * x : 4 * x + 4] = (*color, min(255, int(inside * 5000)))
    return row


def logo(y):
    row = bytearray(4 * WIDTH)
    for x in range(WIDTH):
        radius, angle = math.hypot(x - 1800, y - 2400), math.atan2(x - 1800, y - 2400)
        if radius < 1700:
            color = (0x13, 0x29, 0x4B)
            for edge, ink in [
                (1500, (0xFA, 0xFA, 0xF7)),
                (1350, (0x00, 0x8C, 0x95)),
                (900 + 300 * math.sin(7 * angle), GOLD),
                (400 + 90 * math.cos(5 * angle), SCARLET),
            ]:
                share = min(1, max(0, (edge - radius) / 2))
                if share:
                    color = [round(a + (b - a) * share) for a, b in zip(color, ink)]
            row[4 * x : 4 * x + 4] = (*color, min(255, int((1700 - radius) * 128)))
    return row


def paeth(left, up, corner):
    to_left, to_up, to_corner = abs(up - corner), abs(left - corner), abs(left + up - 2 * corner)
    return left if to_left <= to_up and to_left <= to_corner else up if to_up <= to_corner else corner


GUESSES = [lambda l, u, c: 0, lambda l, u, c: l, lambda l, u, c: u, lambda l, u, c: (l + u) // 2, paeth]


def filtered(row, above):
    """Uses the filter whose differences are smallest on a sample of the row."""
    near = list(zip(row, bytes(4) + row, above, bytes(4) + above))
    differences = lambda kind, cells: [(own - GUESSES[kind](l, u, c)) % 256 for own, l, u, c in cells]
    best = min(range(5), key=lambda kind: sum(min(d, 256 - d) for d in differences(kind, near[::13])))
    return bytes([best] + differences(best, near))


def band(draw, top):
    rows = [draw(y) if y >= 0 else bytes(4 * WIDTH) for y in range(top - 1, top + 100)]
    return b"".join(filtered(row, above) for above, row in zip(rows, rows[1:]))


if __name__ == "__main__":
    with multiprocessing.Pool() as pool:
        for draw in painted, logo:
            bands = pool.starmap(band, [(draw, top) for top in range(0, HEIGHT, 100)])
            pngs.write(os.path.join(sys.argv[1], f"{draw.__name__}.png"), WIDTH, HEIGHT, 6, bands)
