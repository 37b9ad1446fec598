#!/usr/bin/env python3
"""Runs a full shirt front, 15 by 18 inches at 300 dpi, with a million colors and a clear margin."""
import glob
import random

import pngs
from program import EXAMPLE_JOB_FILE, report_of

WIDTH, HEIGHT, MARGIN, BANDS = 4500, 5400, 100, 256

rng, inner, bands = random.Random(1), WIDTH - 2 * MARGIN, []
for _ in range(BANDS):
    pixels = bytearray(rng.randbytes(4 * inner))
    pixels[3::4] = b"\xff" * inner
    pixels[:4] = b"\xc8\x10\x2e\xff"  # The job's exact color.
    bands.append(bytes(1 + 4 * MARGIN) + pixels + bytes(4 * MARGIN))
pngs.write("art.png", WIDTH, HEIGHT, 6, [bands[y * BANDS // HEIGHT] for y in range(HEIGHT)], level=1)

report_of(EXAMPLE_JOB_FILE, "art.png", 4, "out")

masks = glob.glob("out/screen-*")
assert len(masks) == 4 and len(glob.glob("out/preview-*")) == 3
for path in masks:
    width, height, levels = pngs.read(path)
    assert (width, height) == (WIDTH, HEIGHT) and min(levels[:WIDTH]) == 0, path
    assert set(levels[MARGIN - 1 :: WIDTH]) == set(levels[WIDTH - MARGIN :: WIDTH]) == {255}, path
    if "scarlet" in path:
        assert set(levels[MARGIN::WIDTH]) == {0}
assert pngs.read("out/preview-1-black.png")[2][-3:] == b"\x14\x14\x16"
