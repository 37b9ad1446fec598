#!/usr/bin/env python3
"""Checks that the built program finds the best small plans, where one change at a time wouldn't."""
from flat import SAND, expect_plan, run

expect_plan(run({"215f04": 7, "d9b387": 3, "247344": 1}, [SAND], 3), "0.85", "process magenta, kelly, process yellow")

GREEN = {"2bba15": 3, "69b3e7": 1}
expect_plan(run(GREEN, [SAND], 2), "23.51", "sky, process yellow")
report = run(GREEN, [SAND], 1)
assert " 2  23.51  sky, process yellow\n\nOne more screen would lower" in report, report
