#!/usr/bin/env python3
"""Checks the figure that the built program gives for each preview of soft artwork."""
import re

from flat import BLACK, EXAMPLE, SAND, expect_plan, run


def expect_figures(report, *textbook):
    """The program's integers may miss textbook CIELAB by up to 0.2."""
    figures = re.findall(r"^  \S+ +preview-\S+ +ΔE (\d+\.\d\d)$", report, re.MULTILINE)
    assert len(figures) == len(textbook), report
    assert all(abs(float(figure) - wanted) <= 0.2 for figure, wanted in zip(figures, textbook)), report


report = run({"009fe380": 1}, [BLACK], 3)
expect_figures(report, 17.69)

report = run(
    {"009fe380": 1}, [BLACK, SAND], 2, exact=[{"color": "#009fe3", "ink": "process cyan"}],
    inks=[ink for ink in EXAMPLE["inks"] if ink["name"] in ("white", "process cyan")])
expect_plan(report, "5.79", "white (base), process cyan")
expect_figures(report, 19.15, 8.30)

assert "  black  preview-1-black.png  ΔE 0.00\n" in run({"009fe300": 1}, [BLACK], 3)
