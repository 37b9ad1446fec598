#!/usr/bin/env python3
"""Checks that the built program only prints the tints that a mesh holds."""
from flat import SCARLET, WHITE, print_rows, stock
from reports import chosen_row, expect_figures_near, preview_figures, screens

GRAYS, ONLY_BLACK = ["f3f3f3", "e7e7e7", "151515"], {"inks": stock("black"), "base": None}
for row, options, coverages, delta_e in [
    (GRAYS, [], [[13, 26, 255]], 0),
    (GRAYS, ["--dots", "15-85"], [[0, 38, 255]], 3.29),
    (GRAYS[:1], ["--dots", "15-85"], [], 4.16),
]:
    report, masks = print_rows([row], [WHITE], 1, *options, **ONLY_BLACK)
    assert masks == coverages, masks
    assert preview_figures(report) == [chosen_row(report).delta_e], report
    expect_figures_near(report, delta_e)

SOFT = [f"c8102e{alpha:02x}" for alpha in [12, 13, 100, 236, 237]]
report, masks = print_rows([SOFT], [WHITE], 1, "--dots", "10-85", exact=[SCARLET])
assert masks == [[0, 25, 100, 218, 255]] and "blank" not in report, masks

report, masks = print_rows([SOFT[:1]], [WHITE], 1, "--dots", "10-85", exact=[SCARLET])
assert masks == [[0]] and "  1  scarlet  screen-1-scarlet.png  exact: #c8102e  blank\n" in report, report

# Artwork that's faint all over keeps its plan, with or without the option.
report, masks = print_rows([["ffe0e001"]], [WHITE], 3)
assert masks and masks == [[0]] * sum(screen.is_blank for screen in screens(report)), report
