# Notes

## Open questions
- **May a screen be there just to keep the white from being the base?** Under an exact color, the base
  can cost more than a screen does. Take 9 pixels of #c8102e and one of #800a1e, exact in scarlet, on
  black with 3 screens and the example's white, scarlet and kelly. The plan is `kelly, white, scarlet`
  at 2.33, with kelly `blank`, where `white (base), scarlet` is 8.32. That keeps rule 16 to the letter,
  so rule 9 calls for it. But if the blank screen is skipped, the white is first and isn't the base.

## Rules that must always hold
1. I'm never asked for more screens than I have, and the white base is one of them.
2. Where my artwork is transparent, no screen prints anything.
3. A color that I marked as exact is printed in the ink that I assigned, and no other ink but the
   base touches it.
4. The fast comparison finds the same nearest color, at the same integer distance, as a plain loop.
5. A preview shows what the masks on disk would print, and nothing that's only in the artwork.
6. The improvement that I'm quoted for one more screen is what I get when I ask for that screen.
7. Every screen that I prepare lowers ΔE by more than my least gain, or carries an exact color's ink.
8. My plan never costs more than the one I'd get with fewer screens, and a quote never has a higher
   ΔE than my plan.
9. With up to 3 screens, 30 inks, 8 shirts and 20 tints, no plan from my stock is better than the one
   I get. With more tints, mine costs no more than the one for 20, when both are measured with mine.
10. The figure beside a preview is that preview's true distance from my artwork on that shirt.
11. No mask has a coverage that my mesh can't hold.
12. The choke only ever takes away the base's white, and only within its distance of bare shirt. The
    trap never puts it back.
13. A film has no ink where its mask has none, and no gap where its mask is solid. All of a run's
    films line up, with their crosses on the same pixels.
14. The trap only ever adds ink, and never changes the base's mask.
15. The trap adds an ink only under a later solid one, and only within its distance of where that ink
    was already solid.
16. When the base's white is printed first, it's the base. Rules 7 to 9 count only plans that keep this.
17. The trap never carries an ink across bare shirt.

## Other rules
- All shirts share one set of masks, and every screen is printed on every shirt, the base too.
- By default there are 20 tints of each ink, and up to 3 inks on one spot, on top of the base.
- Only the tints that `--dots` allows count toward rule 9's 20, and toward the limit on mixtures.
- Each color gets its nearest mixture, even in a gradient, so masks can have stripes that the preview
  doesn't show.
- `--tints 1` leaves soft edges gray, since they're scaled by their alpha.
- A better plan that's only found with one more screen takes a second run, to keep rule 6. The report
  says that it fits, and how to get it.
- Every shirt counts equally in the choice, and each pixel counts by its alpha.
- A partly transparent pixel gets its color's mixture with each ink scaled by its alpha. So that the
  base doesn't show as a pale rim, it's scaled twice under a solid ink, once where it's bare or is an
  exact color's own ink, and in proportion under a tint. The table's ΔE is that of the mixture
  before it's scaled. Each scaled coverage then goes to the nearest printable one, so it can be above
  the pixel's alpha, and a faint pixel of an exact color can get no ink.
- A screen's gain is measured as if each pixel were opaque, and without the choke. So faint artwork,
  or a base that's all choked away, can keep a screen whose mask is `blank`. It still gets its film.
- On a soft pixel, the choke multiplies the white that's already printable.
- The base's white is choked even in a plan that has no base. Only the base is scaled twice by alpha.
- A soft pixel counts as solid for the trap if `--dots` has made its coverage solid.
- A pixel is exact only if its color is the marked one to the last bit, so blended edges aren't.
- If the plan has a base, it lies under every exact color that it isn't choked from, and is solid where
  that's opaque. Scaled twice, it rounds to nothing under an alpha of 11 or less.
- An exact color in the base's own white gets all of each screen of that white, and neither is choked.
- An exact color that no visible pixel has is refused, as a likely typo. So are more exact inks than
  screens, a color that's marked twice, a repeated name and an unknown field.
- A plan can have fewer screens than are available, or none. The report's table shows only plans
  that some number of screens would give, which with no exact color begins with the bare shirt.
- No plan has an ink on two screens, except that the base's white can be printed once more above it.
- A cheaper plan that turns up with one more screen is passed over if its ΔE is higher, by rule 8.
- `--least-gain` is plain digits with at most two after the point, so `0.250` and `1e1` are refused.
  So are `22.50` as an angle, and a sign or a space in `--dots` or `--angles`.
- Of two mixtures that are equally near, the one with fewer inks above the base wins.
- Changes to a large plan are tried with as few as 8 printable tints. The report and the masks use
  them all.
- A run is refused if its plan could make over 2^26 mixtures. With the default options and enough
  inks, that's from 16 screens up. The run just below that goes ahead, and says so in place of
  quoting one more.
- Samples of 16 bits are rounded to 8, and artwork is taken as sRGB, whatever its color profile.
- A resolution that rounds to 0 dpi counts as none, and two that round to the same dpi count as the
  same. A film's inches, for its dots and margins, are those of the whole dpi.
- A film's grid is within 0.05% of `--lpi` and 0.03 degrees of its angle. Its dots stay round as they
  grow, so from about 79% they run together.
- Only equal angles get a warning, and a `blank` screen's film counts. Angles that are merely close
  get none, though their dots can also fall together.
- A film isn't mirrored. Its name is left of the top cross, and gets smaller before it's cut short.
- A run that fails partway leaves its files with no report, and the folder has to be emptied. A
  picture's name ends in `.part` until all of it is on disk.
