"""Reads the parts of the program's report."""
import collections
import re

import pngs

Screen = collections.namedtuple("Screen", "ink is_base mask film is_blank")
Row = collections.namedtuple("Row", "screens delta_e inks")

SCREEN = r"^ +\d+  (.+?)( \(base\))? +(screen-\S+)(?: +(film-\S+))?.*?( blank)?$"
ROW = r" +(\d+) +(\d+\.\d\d)  (.*)"


def screens(report):
    """Returns the screens in printing order. A screen's film is "" if it has none."""
    return [
        Screen(ink, bool(base), mask, film, bool(blank))
        for ink, base, mask, film, blank in re.findall(SCREEN, report, re.MULTILINE)]


def read_masks(report, out):
    """Returns the coverages of each mask that the report lists."""
    return [[255 - level for level in pngs.read(f"{out}/{screen.mask}")[2]] for screen in screens(report)]


def preview_figures(report):
    """Returns each preview's ΔE, as it's printed."""
    return re.findall(r"^  \S+ +preview-\S+\.png +ΔE (\d+\.\d\d)$", report, re.MULTILINE)


def find_row(pattern, report):
    found = re.search(pattern, report, re.MULTILINE)
    assert found, report
    return Row(*found.groups())


def chosen_row(report):
    """Returns the table's row for the plan that was separated."""
    return find_row(f"^>{ROW}", report)


def quoted_row(report):
    """Returns the table's row for one more screen, which has to be an improvement."""
    return find_row(f"^>.*\n{ROW}\n\nOne more screen would lower", report)


def expect_plan(report, delta_e, inks):
    row = chosen_row(report)
    assert (row.delta_e, row.inks) == (delta_e, inks), report


def expect_figures_near(report, *textbook):
    """The program's integers may miss textbook CIELAB by up to 0.2."""
    figures = preview_figures(report)
    assert len(figures) == len(textbook), report
    assert all(abs(float(figure) - wanted) <= 0.2 for figure, wanted in zip(figures, textbook)), report
