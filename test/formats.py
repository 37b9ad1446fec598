#!/usr/bin/env python3
"""Gives the built program noise in every kind of PNG file, and checks each pixel that it read.

Cyan, magenta and yellow dyes on white can print any color, so the preview should be the artwork.
"""
import random

import pngs
from program import report_of, write_job

WIDTH, HEIGHT = 13, 11
PASSES = [(0, 0, 8, 8), (4, 0, 8, 8), (0, 4, 4, 8), (2, 0, 4, 4), (0, 2, 2, 4), (1, 0, 2, 2), (0, 1, 1, 2)]
DEPTHS = {0: [1, 2, 4, 8, 16], 2: [8, 16], 3: [1, 2, 4, 8], 4: [8, 16], 6: [8, 16]}
rng = random.Random(1)


def pack(samples, depth):
    bits = "".join(format(sample, f"0{depth}b") for sample in samples)
    return bytes(int(bits[at : at + 8].ljust(8, "0"), 2) for at in range(0, len(bits), 8))


def filtered(row, above, step):
    kind, out = rng.randrange(5), []
    for i, byte in enumerate(row):
        left, corner = (row[i - step], above[i - step]) if i >= step else (0, 0)
        paeth = min((left, above[i], corner), key=lambda near: abs(left + above[i] - corner - near))
        out.append((byte - [0, left, above[i], (left + above[i]) // 2, paeth][kind]) % 256)
    return bytes([kind] + out)


def check(color_type, depth, interlaced):
    largest, count = 2**depth - 1, pngs.SAMPLES[color_type]
    has_alpha = color_type in (4, 6)
    steps = min(largest, 15)
    palette = [[17 * rng.randrange(16) for _ in range(3)] for _ in range(16)]

    def random_pixel():
        pixel = [rng.randint(0, steps) * (1 if color_type == 3 else largest // steps) for _ in range(count)]
        return pixel[:-1] + [rng.choice([0, largest])] if has_alpha else pixel

    def shown(pixel):
        if color_type == 3:
            return palette[pixel[0]]
        if has_alpha and pixel[-1] == 0:
            return [255] * 3
        return [sample * 255 // largest for sample in (pixel[:3] if count >= 3 else pixel[:1] * 3)]

    grid = [[random_pixel() for _ in range(WIDTH)] for _ in range(HEIGHT)]
    stored = []
    for left, top, across, down in PASSES if interlaced else [(0, 0, 1, 1)]:
        rows = [pack(sum(row[left::across], []), depth) for row in grid[top::down]]
        aboves = [bytes(len(rows[0]))] + rows
        stored += [filtered(row, above, max(1, count * depth // 8)) for row, above in zip(rows, aboves)]

    name = f"{color_type}-{depth}-{interlaced}"
    extra = pngs.chunk(b"PLTE", bytes(sum(palette[: steps + 1], []))) if color_type == 3 else b""
    pngs.write(f"{name}.png", WIDTH, HEIGHT, color_type, stored, depth, interlaced, extra, rng.choice([0, 1, 9]))
    report_of("job.json", f"{name}.png", 3, name, "--tints", "15")
    expected = bytes(value for row in grid for pixel in row for value in shown(pixel))
    assert pngs.read(f"{name}/preview-1-white.png") == (WIDTH, HEIGHT, expected), name


dyes = [{"name": color, "color": color, "opacity": 0} for color in ("#00ffff", "#ff00ff", "#ffff00")]
write_job("job.json", {"shirts": [{"name": "white", "color": "#ffffff"}], "inks": dyes})
for color_type, depths in DEPTHS.items():
    for depth in depths:
        check(color_type, depth, False)
        check(color_type, depth, True)
