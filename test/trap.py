#!/usr/bin/env python3
"""Checks that the built program's masks, previews and films show the trap, and its plan doesn't."""
import pngs
from flat import BLACK, WHITE, output, print_rows, stock
from reports import chosen_row, expect_figures_near, expect_plan

GOLD, NAVY, TWO_INKS = "ffb81c", "13294b", {"inks": stock("gold", "navy"), "base": None}
ROW = ["a17e2b"] + [GOLD] * 2 + [NAVY] * 5

# Gold spreads under solid navy.
tables = set()
for trap, figure in [(0, 0), (1, 2.00), (2, 2.82)]:
    report, masks = print_rows([ROW], [WHITE], 2, "--trap", str(trap), **TWO_INKS)
    assert masks == [[255] * (3 + trap) + [0] * (5 - trap), [102, 0, 0] + [255] * 5], masks
    expect_figures_near(report, figure)
    expect_plan(report, "0.00", "gold, navy")
    tables.add(report[report.index("Difference") :])
assert len(tables) == 1, tables

with output([ROW], [WHITE], 2, "--trap", "1", **TWO_INKS) as (_, out):
    assert pngs.read(f"{out}/preview-1-white.png")[2][9:15].hex() == "132741" + NAVY

# It spreads in a circle. A tint doesn't spread, and nothing spreads under one.
rows = [[NAVY] * 5 for _ in range(5)]
rows[2][1:3] = "a18f63", GOLD
for trap, solid in [(0, {12}), (1, {7, 12, 13, 17}), (2, {2, 6, 7, 8, 10, 12, 13, 14, 16, 17, 18, 22})]:
    _, masks = print_rows(rows, [WHITE], 2, "--trap", str(trap), **TWO_INKS)
    assert masks[0] == [255 if i in solid else 153 if i == 11 else 0 for i in range(25)], masks
    assert masks[1] == [{11: 102, 12: 0}.get(i, 255) for i in range(25)], masks

# The base stays choked.
rows = [["9a792a"] + ["f4b01b"] * 2 + ["13284a"] * 3] * 3
bases = []
for trap in (0, 1):
    report, (base, gold, _) = print_rows(
        rows, [BLACK], 3, "--tints", "5", "--choke", "1", "--trap", str(trap), inks=stock("white", "gold", "navy"))
    assert chosen_row(report).inks == "white (base), gold, navy", report
    assert gold == ([255] * (3 + trap) + [0] * (3 - trap)) * 3, gold
    assert [i for i, coverage in enumerate(base) if coverage == 255] == [7, 8, 9, 10], base
    bases.append(base)
assert bases[0] == bases[1], bases

# Gold's film has the trap, and navy's is as it was.
navy_films = []
for trap, inked in [(0, 6), (2, 10)]:
    options = ["--trap", str(trap), "--lpi", "50"]
    with output([ROW], [WHITE], 2, *options, extra=pngs.resolution(11811), **TWO_INKS) as (_, out):
        gold, navy = (pngs.read_film(f"{out}/film-{name}.png") for name in ("1-gold", "2-navy"))
    assert all((width, len(film)) == (616, 602) for width, _, film in (gold, navy))
    assert [f"{row:0616b}"[300:316] for row in gold[2][300:302]] == ["1" * inked + "0" * (16 - inked)] * 2
    navy_films.append(navy)
assert navy_films[0] == navy_films[1]

# An exact color keeps just its own ink, which still spreads.
for color, ink, solid in [(NAVY, "navy", 3), (GOLD, "gold", 5)]:
    _, masks = print_rows([ROW], [WHITE], 2, "--trap", "2", exact=[{"color": f"#{color}", "ink": ink}], **TWO_INKS)
    assert masks == [[255] * solid + [0] * (8 - solid), [102, 0, 0] + [255] * 5], masks

# No ink jumps a gap of bare shirt.
report, masks = print_rows([[GOLD] * 3 + ["00000000"] + [NAVY] * 3], [WHITE], 2, "--trap", "3", **TWO_INKS)
assert sorted(masks) == [[0] * 4 + [255] * 3, [255] * 3 + [0] * 4], masks
assert "preview-1-white.png  ΔE 0.00\n" in report, report

# It stops where bare shirt is nearer than it is, but not on a tie, nor for the edge of the picture.
rows = [["00000000"] * 7] + [[GOLD] * 2 + [NAVY] * 5] * 3 + [["a17e2b", GOLD] + [NAVY] * 5]
(_, untrapped), (report, (gold, navy)) = (print_rows(rows, [WHITE], 2, "--trap", trap, **TWO_INKS) for trap in "03")
expect_plan(report, "0.00", "gold, navy")
assert gold == [255 * (x < solid) for solid in (0, 3, 4, 5, 5) for x in range(7)], gold
assert navy == untrapped[1], navy
