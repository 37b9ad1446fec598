#!/usr/bin/env python3
"""Checks that the built program only prints the tints that a mesh holds."""
import re

from flat import SCARLET, WHITE, print_rows, stock


def expect_delta_e(report, textbook):
    """The table and the preview agree. The program's integers may miss textbook CIELAB by up to 0.2."""
    figure = re.search(r"^> +\d+ +(\S+)", report, re.MULTILINE)[1]
    assert abs(float(figure) - textbook) <= 0.2 and f".png  ΔE {figure}\n" in report, report


GRAYS, ONLY_BLACK = ["f3f3f3", "e7e7e7", "151515"], {"inks": stock("black"), "base": None}
for row, options, coverages, delta_e in [
    (GRAYS, [], [[13, 26, 255]], 0),
    (GRAYS, ["--dots", "15-85"], [[0, 38, 255]], 3.29),
    (GRAYS[:1], ["--dots", "15-85"], [], 4.16),
]:
    report, masks = print_rows([row], [WHITE], 1, *options, **ONLY_BLACK)
    assert masks == coverages, masks
    expect_delta_e(report, delta_e)

SOFT = [f"c8102e{alpha:02x}" for alpha in [12, 13, 100, 236, 237]]
report, masks = print_rows([SOFT], [WHITE], 1, "--dots", "10-85", exact=[SCARLET])
assert masks == [[0, 25, 100, 218, 255]] and "blank" not in report, masks

report, masks = print_rows([SOFT[:1]], [WHITE], 1, "--dots", "10-85", exact=[SCARLET])
assert masks == [[0]] and "  1  scarlet  screen-1-scarlet.png  exact: #c8102e  blank\n" in report, report

# Artwork that's faint all over keeps its plan, with or without the option.
report, masks = print_rows([["ffe0e001"]], [WHITE], 3)
assert masks and masks == [[0]] * len(re.findall(r"\.png +blank$", report, re.MULTILINE)), report
