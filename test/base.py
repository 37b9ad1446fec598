#!/usr/bin/env python3
"""Checks that the built program takes the base's white as the base whenever it's printed first."""
from flat import BLACK, EXAMPLE_JOB, NAVY_SHIRT, print_rows, report_on_areas, stock
from reports import expect_plan

# So the choke pulls it back, and it fades twice under a soft pixel.
report, (white, _, _) = print_rows([["1fdc25"] * 6] * 6, EXAMPLE_JOB["shirts"], 3, "--choke", "2")
expect_plan(report, "26.92", "white (base), teal, process yellow")
assert white == [255 * (i in (14, 15, 20, 21)) for i in range(36)], white

_, (white, _, _) = print_rows([["1fdc2580"]], EXAMPLE_JOB["shirts"], 3)
assert white == [64], white

# The trap doesn't spread it, whether or not the search has other inks to get lost among.
row = ["179e9e"] * 6 + ["151515"] * 6 + ["ff6a13"] * 6
for inks in (stock("white", "orange", "teal", "black"), EXAMPLE_JOB["inks"]):
    report, (white, *_) = print_rows([row], [NAVY_SHIRT], 4, "--trap", "2", inks=inks)
    expect_plan(report, "2.19", "white (base), orange, teal, black")
    assert white == [255] * 6 + [0] * 6 + [255] * 6, white

# It lies under an exact color, even one that would be nearer without it.
report, masks = print_rows(
    [["c8102e"] * 9 + ["800a1e"]], [BLACK], 2, inks=stock("white", "scarlet"), exact=[{"color": "#800a1e", "ink": "scarlet"}])
expect_plan(report, "8.32", "white (base), scarlet")  # Textbook CIELAB gives 8.33.
assert masks == [[255] * 10] * 2, masks

# A large plan can print another screen first instead. With its white as the base, this gets 20.94.
areas = {"d94b55": 1, "e6ca7c": 5, "5522b1": 5, "3e9fc2": 1, "78091b": 6}
report = report_on_areas(areas, [NAVY_SHIRT], 5, "--tints", "4", exact=[{"color": "#78091b", "ink": "scarlet"}])
expect_plan(report, "13.35", "scarlet, white, process magenta, royal, gold")
