#!/usr/bin/env python3
"""Checks that the built program only asks for screens that are worth preparing."""
from flat import SCARLET, WHITE, report_on_areas
from reports import expect_plan

expect_plan(report_on_areas({"151515": 100, "ffe0e001": 1}, [WHITE], 3), "0.07", "black")

LOGO = {"c8102e": 300, "ffb81c": 300, "13294b": 300, "e46425": 1, "897134": 1, "6e1d3d": 1}
report = report_on_areas(LOGO, [WHITE], 6)
expect_plan(report, "0.06", "gold, scarlet, navy")
assert report.endswith("One more screen wouldn't be worth it, at a least gain of 0.25 ΔE a screen.\n"), report

DOT = {"151515": 9999, "c8102e": 1}
expect_plan(report_on_areas(DOT, [WHITE], 3), "0.00", "black, scarlet")
expect_plan(report_on_areas(DOT, [WHITE], 3, "--least-gain", "1"), "0.75", "black")
expect_plan(report_on_areas(DOT, [WHITE], 3, "--least-gain", "1", exact=[SCARLET]), "0.00", "scarlet, black")
