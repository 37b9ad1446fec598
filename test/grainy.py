#!/usr/bin/env python3
"""Checks the built program on artwork with enough colors for sketches, sieves and rounds.

The answers were recorded from a version that had none of those, and measured every plan in full.
Only the base at the soft left edge, and its previews, come from a later one.
"""
import hashlib
import os
import random

import pngs
from program import EXAMPLE_JOB_FILE, report_of

SIDE = 400

TABLE = """\
   screens     ΔE  inks
         1  65.74  scarlet
         2  37.71  scarlet, kelly
         3  20.18  kelly, scarlet, lemon
         4   7.20  white (base), teal, scarlet, process yellow
         5   6.65  white (base), black, teal, scarlet, process yellow
>        6   5.92  white (base), black, white, teal, scarlet, process yellow
         7   5.75  white (base), black, white, scarlet, teal, orange, process yellow

One more screen would lower ΔE from 5.92 to 5.75, by 2.9%.
"""
PIXELS = "adbd65102391c44ce46bed861f28e73ad334e3555d278badb7b1f857f7005ab2"

rng, rows = random.Random(1), []
for y in range(SIDE):
    row = bytearray(1)
    for x in range(SIDE):
        grain = rng.randbytes(3)
        row += bytes([x // 2 + grain[0] % 56, y // 2 + grain[1] % 56, (x * y >> 10) + grain[2] % 16])
        row.append(min(255, 8 * x))
    rows.append(row)
rows[0][-4:] = b"\xc8\x10\x2e\xff"  # The job's exact color.
pngs.write("art.png", SIDE, SIDE, 6, rows)

report = report_of(EXAMPLE_JOB_FILE, "art.png", 6, "out", "--least-gain", "0")
assert report.endswith(TABLE), report

pixels = hashlib.sha256()
for name in sorted(os.listdir("out")):
    if name.endswith(".png"):
        pixels.update(pngs.read(f"out/{name}")[2])
assert pixels.hexdigest() == PIXELS, pixels.hexdigest()
