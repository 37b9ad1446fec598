# Notes

## Open questions
- **Does each shirt color get its own screens?** The spec has one plan and previews on each shirt,
  so all shirts share one set of masks, and every screen is printed on every shirt, the base too.
  A studio that separates light and dark shirts runs one job for each.
- **How many tints and overprints are "every" one?** There's no end to them, so they're counted in
  steps: 20 tints of each ink, and up to 3 inks on one spot, on top of the base. Options change both.

## Rules that must always hold
1. I'm never asked for more screens than I have, and the white base is one of them.
2. Where my artwork is transparent, no screen prints anything.
3. A color that I marked as exact is printed in the ink that I assigned, and no other ink but the
   base touches it.
4. The fast comparison finds the same nearest color, at the same integer distance, as a plain loop.
5. A preview shows what the masks on disk would print, and nothing that's only in the artwork.
6. The improvement that I'm quoted for one more screen is what I get when I ask for that screen.
