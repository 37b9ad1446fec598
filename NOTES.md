# Notes

## Rules that must always hold
1. I'm never asked for more screens than I have, and the white base is one of them.
2. When the base's white is printed first, it's the base. Rules 3 to 5 count only plans that keep this.
3. Every screen that I prepare lowers ΔE by more than my least gain, or carries an exact color's ink.
4. My plan never costs more than the one I'd get with fewer screens.
5. With up to 3 screens, 30 inks, 8 shirts and 20 printable tints, no plan from my stock is better than
   the one I get. With more tints, mine costs no more than the one for 20, when both are measured with mine.
6. The improvement that I'm quoted for one more screen is what I get when I ask for that screen, and a
   quote never has a higher ΔE than my plan.
7. The fast comparison finds the same nearest color, at the same integer distance, as a plain loop.
8. Where my artwork is transparent, no screen prints anything.
9. A color that I marked as exact is printed in the ink that I assigned, and no other ink but the
   base touches it.
10. No mask has a coverage that my mesh can't hold.
11. The choke only ever takes away the base's white, and only within its distance of bare shirt.
12. The trap only ever adds ink, under a later solid one and within its distance of where that ink was
    already solid. It never carries an ink across bare shirt, changes the base's mask, or puts back
    white that the choke took away.
13. A preview shows what the masks on disk would print, and nothing that's only in the artwork. The
    figure beside it is its true distance from my artwork on that shirt.
14. A film has no ink where its mask has none, and no gap where its mask is solid. All of a run's
    films line up, with their crosses on the same pixels.

## Other rules
### The plan
- Every shirt counts equally in the choice, and every screen is printed on every shirt, the base too.
- No plan has an ink on two screens, except that the base's white can be printed once more above it.
- A plan can have fewer screens than are available, or none. The report's table shows only plans
  that some number of screens would give, which with no exact color begins with the bare shirt.
- A cheaper plan that turns up with one more screen is passed over if its ΔE is higher, by rule 6.
- Changes to a large plan are tried with as few as 8 printable tints. The report and the masks use
  them all.
- Of two mixtures that are equally near, the one with fewer inks above the base wins.
- Faint artwork, or a base that's all choked away, can keep a screen whose mask is `blank`.

### Soft pixels and exact colors
- A partly transparent pixel gets its color's mixture with each ink scaled by its alpha. So that the
  base doesn't show as a pale rim, it's scaled twice under a solid ink, once where it's bare or is an
  exact color's own ink, and in proportion under a tint. No other screen is scaled twice.
- Each scaled coverage then goes to the nearest printable one, and that's what the choke and the trap
  work on. So it can be above the pixel's alpha, and can count as solid for the trap. A faint pixel of
  an exact color can get no ink.
- A pixel is exact only if its color is the marked one to the last bit, so blended edges aren't.
- If the plan has a base, it lies under every exact color that it isn't choked from. Scaled twice, it
  rounds to nothing under an alpha of 11 or less.
- An exact color in the base's own white gets all of each screen of that white.

### Films
- A film's grid is within 0.05% of `--lpi` and 0.03 degrees of its angle. Its dots stay round as they
  grow, so from about 79% they run together.
- A `blank` screen still gets its film, which counts in the warnings of shared angles. Angles that are
  merely close get no warning, though their dots can also fall together.
- A film isn't mirrored. Its name is left of the top cross, and gets smaller before it's cut short.
- A resolution that rounds to 0 dpi counts as none, and two that round to the same dpi count as the
  same. A film's inches, for its dots and margins, are those of the whole dpi.

### Input and refusals
- Samples of 16 bits are rounded to 8, and the artwork's color profile is ignored.
- An exact color that no visible pixel has is refused, as a likely typo. So are more exact inks than
  screens, a color that's marked twice, a repeated name and an unknown field.
- `--least-gain` is plain digits with at most two after the point, so `0.250` and `1e1` are refused.
  So are `22.50` as an angle, and a sign or a space in `--dots` or `--angles`.
- A run is refused if its plan could make over 2^26 mixtures of its printable tints. With the default
  options and enough inks, that's from 16 screens up. The run just below that goes ahead, and says so
  in place of quoting one more.
- A run that fails partway leaves its files with no report, and the folder has to be emptied. A
  picture's name ends in `.part` until all of it is on disk.
