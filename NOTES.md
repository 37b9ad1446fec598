# Notes

## Open questions
- **Should artwork that's faint all over get screens?** A screen's gain is measured as if each pixel
  were opaque, with alpha as its weight against the others. So a picture that's nothing but #ffe0e0 at
  an alpha of 1, on a white shirt, still gets screens whose masks round to blank.

## Rules that must always hold
1. I'm never asked for more screens than I have, and the white base is one of them.
2. Where my artwork is transparent, no screen prints anything.
3. A color that I marked as exact is printed in the ink that I assigned, and no other ink but the
   base touches it.
4. The fast comparison finds the same nearest color, at the same integer distance, as a plain loop.
5. A preview shows what the masks on disk would print, and nothing that's only in the artwork.
6. The improvement that I'm quoted for one more screen is what I get when I ask for that screen.
7. Every screen that I prepare lowers ΔE by more than my least gain, or carries an exact color's ink.
8. My plan never costs more than the one I'd get with fewer screens, and a quote never has a higher
   ΔE than my plan.
9. With up to 3 screens, 30 inks, 8 shirts and 20 tints, no plan from my stock is better than the one
   I get.
10. The figure beside a preview is that preview's true distance from my artwork on that shirt.

## Other rules
- All shirts share one set of masks, and every screen is printed on every shirt, the base too.
- By default there are 20 tints of each ink, and up to 3 inks on one spot, on top of the base.
- Each color gets its nearest mixture, even in a gradient, so masks can have stripes that the preview
  doesn't show.
- `--tints 1` leaves soft edges gray, since they're scaled by their alpha.
- A better plan that's only found with one more screen takes a second run, to keep rule 6. The report
  says that it fits, and how to get it.
- Every shirt counts equally in the choice, and each pixel counts by its alpha.
- A partly transparent pixel gets its color's mixture with each ink scaled by its alpha. So that the
  base doesn't show as a pale rim, it's scaled twice under a solid ink, once where it's bare or is an
  exact color's own ink, and in proportion under a tint. The table's ΔE is that of the mixture
  before it's scaled.
- A pixel is exact only if its color is the marked one to the last bit, so blended edges aren't.
- If the plan has a base, it lies under every exact color, and is solid where that's opaque. Scaled
  twice, it rounds to nothing under an alpha of 11 or less.
- An exact color that no visible pixel has is refused, as a likely typo. So are more exact inks than
  screens, a color that's marked twice, a repeated name and an unknown field.
- A plan can have fewer screens than are available, or none. The report's table shows only plans
  that some number of screens would give, which with no exact color begins with the bare shirt.
- No plan has an ink on two screens, except that the base's white can be printed once more above it.
- A cheaper plan that turns up with one more screen is passed over if its ΔE is higher, by rule 8.
- `--least-gain` is plain digits with at most two after the point, so `0.250` and `1e1` are refused.
- Of two mixtures that are equally near, the one with fewer inks above the base wins.
- Changes to a large plan are tried with as few as 8 tints. The report and the masks use them all.
- A run is refused if its plan could make over 2^26 mixtures. With the default options and enough
  inks, that's from 16 screens up. The run just below that goes ahead, and says so in place of
  quoting one more.
- Samples of 16 bits are rounded to 8, and artwork is taken as sRGB, whatever its color profile.
- A run that fails partway leaves its files with no report, and the folder has to be emptied. A
  picture's name ends in `.part` until all of it is on disk.
