#!/usr/bin/env python3
"""Checks the figure that the built program gives for each preview of soft artwork."""
from flat import BLACK, SAND, report_on_areas, stock
from reports import expect_figures_near, expect_plan

report = report_on_areas({"009fe380": 1}, [BLACK], 3)
expect_figures_near(report, 17.69)

report = report_on_areas(
    {"009fe380": 1}, [BLACK, SAND], 2, exact=[{"color": "#009fe3", "ink": "process cyan"}],
    inks=stock("white", "process cyan"))
expect_plan(report, "5.79", "white (base), process cyan")
expect_figures_near(report, 19.15, 8.30)

assert "  black  preview-1-black.png  ΔE 0.00\n" in report_on_areas({"009fe300": 1}, [BLACK], 3)
