#!/usr/bin/env python3
"""Checks that the built program finds the best small plans, where one change at a time wouldn't."""
from flat import BLACK, SAND, report_on_areas
from program import BENCH_JOB_FILE, read_job
from reports import expect_plan, quoted_row

# Finer tints are too many to try every plan with, but they don't lose the one that 20 find.
for options, delta_e in [([], "0.85"), (["--tints", "40"], "0.79"), (["--tints", "21"], "1.18")]:
    report = report_on_areas({"215f04": 7, "d9b387": 3, "247344": 1}, [SAND], 3, *options)
    expect_plan(report, delta_e, "process magenta, kelly, process yellow")

GREEN = {"2bba15": 3, "69b3e7": 1}
expect_plan(report_on_areas(GREEN, [SAND], 2), "23.51", "sky, process yellow")
report = report_on_areas(GREEN, [SAND], 1)
assert quoted_row(report) == ("2", "23.51", "sky, process yellow"), report

# One change at a time misses these by 2 to 10 ΔE. The answers come from measuring every plan in full.
for shirt, areas, delta_e, inks in [
    (SAND, {"6b5f8b": 4, "206703": 8, "b9a7c2": 1, "f6b728": 2}, "14.71", "royal, process yellow"),
    (SAND, {"768687": 7, "3a6302": 8, "a38f16": 5, "dee061": 1}, "6.19", "royal, process yellow"),
    (SAND, {"8353a9": 6, "2bac32": 8, "5fd27a": 8, "c93432": 2}, "16.12", "process magenta, teal, process yellow"),
    (BLACK, {"a3a073": 1, "0a78ba": 3, "0fea0d": 3, "207893": 2}, "24.21", "white (base), process yellow, process cyan"),
    (SAND, {"7f9b4f": 8, "673a3e": 2, "ffa313": 3, "1b3e67": 7}, "3.25", "gold, teal, process magenta"),
]:
    expect_plan(report_on_areas(areas, [shirt], inks.count(",") + 1), delta_e, inks)

# The best plan with 3 screens is grown for the fourth. Without that, this gets 24.56.
expect_plan(report_on_areas({"7d31b3": 1}, [BLACK], 4), "15.88", "white (base), white, process magenta, royal")

# This is at every limit, with 30 inks, 8 shirts and 20 tints. One change at a time gets to 14.18.
bench = read_job(BENCH_JOB_FILE)
shirts = bench["shirts"] + [{"name": color, "color": color} for color in ["#d9c9a8", "#a01020", "#204a2c", "#f0b0c0"]]
assert (len(bench["inks"]), len(shirts)) == (30, 8)
report = report_on_areas({"215f04": 1, "d9b387": 1, "247344": 1, "c81e5a": 1}, shirts, 3, inks=bench["inks"])
expect_plan(report, "11.03", "cream, process magenta, kelly")
