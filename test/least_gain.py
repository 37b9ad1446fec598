#!/usr/bin/env python3
"""Checks that the built program only asks for screens that are worth preparing."""
from flat import WHITE, expect_plan, run

expect_plan(run({"151515": 100, "ffe0e001": 1}, [WHITE], 3), "0.07", "black")

LOGO = {"c8102e": 300, "ffb81c": 300, "13294b": 300, "e46425": 1, "897134": 1, "6e1d3d": 1}
expect_plan(run(LOGO, [WHITE], 6), "0.06", "gold, scarlet, navy")
