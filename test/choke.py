#!/usr/bin/env python3
"""Checks that the built program pulls the base's white back from the border and from a hole."""
from flat import BLACK, SCARLET, print_rows, stock
from reports import chosen_row, expect_plan, preview_figures, screens

rows = [["c8102e"] * 7 for _ in range(7)]
rows[0][0], rows[0][6], rows[3][3] = "fafaf7", "d8919b", "c8102e00"
INSIDE = {7 * y + x for y in range(1, 6) for x in range(1, 6) if abs(x - 3) + abs(y - 3) > 1}
assert len(INSIDE) == 20

figures = []
for options, base in [
    ([], {i: 255 for i in range(49) if i != 24}),
    (["--choke", "1"], {0: 255, 6: 153, **{i: 255 for i in INSIDE}}),
    (["--choke", "2"], {0: 255, 6: 153}),
    (["--choke", "2", "--dots", "10-50"], {0: 255, 6: 128}),
]:
    report, masks = print_rows(rows, [BLACK], 2, *options, inks=stock("white", "scarlet"), exact=[SCARLET])
    assert masks[0] == [base.get(i, 0) for i in range(49)], masks
    assert masks[1] == [{0: 0, 6: 102, 24: 0}.get(i, 255) for i in range(49)], masks
    expect_plan(report, "2.56", "white (base), scarlet")
    figures.append(float(preview_figures(report)[0]))

# The preview shows the choke, which the table ignores.
assert figures[0] == 2.56 and figures == sorted(set(figures)), figures

report, masks = print_rows([["c8102e"]], [BLACK], 2, "--choke", "1", inks=stock("white", "scarlet"), exact=[SCARLET])
assert masks == [[0], [255]] and "screen-1-white-base.png  blank\n" in report, report

# A second coat of white is choked too, and the trap doesn't put it back.
MIDDLE = [255 * (i in (14, 15, 20, 21)) for i in range(36)]
for trap in ("0", "2"):
    report, masks = print_rows([["ffed00"] * 6] * 6, [BLACK], 3, "--choke", "2", "--trap", trap)
    assert chosen_row(report).inks == "white (base), white, process yellow", report
    assert masks == [MIDDLE, MIDDLE, [255] * 36], masks

# It stays as far as it's the color that shows.
report, masks = print_rows(
    [["ffed00", "fafaf7", "fcf494"]], [BLACK], 3, "--choke", "1", inks=stock("white", "process yellow"))
expect_plan(report, "1.84", "white (base), white, process yellow")
assert masks == [[0, 0, 0], [0, 255, 153], [255, 0, 102]], masks
assert screens(report)[0] == ("white", True, "screen-1-white-base.png", "", True), report
