# Reviews

## 2027-01-09, at c83da5b

One bug was found. Unless it says otherwise, an input has the inks and the base of example/job.json,
and no exact color.

### Bug: the white under the design isn't always the base, and then `--choke` does nothing
**Input.** 6 × 6 opaque pixels of #1fdc25, on the example's three shirts, with `--screens 3 --choke 2`.

**The right answer** is `white (base), teal, process yellow` at ΔE 26.92, with white on just the
middle 4 pixels. README.md says that `base` is "the white that may be printed under the others", and
is used if it's worth its screen. Here it has a screen, is printed first, and lies under all the
rest. The program gives just that answer once the 15 inks that it doesn't use are out of the job file.

**What it did.** The plan is `white, teal, process yellow`, with the same inks, order and ΔE, but no
base. White is solid on all 36 pixels, right up to the bare shirt. The masks and the report are the
same as without `--choke`, and there's no warning. The only sign is that `(base)` is missing.

The base's other rules are lost too:
- **The trap spreads it**, though "the base never spreads". Take a row of 6 pixels each of #179e9e,
  #151515 and #ff6a13, on the navy shirt with `--screens 4 --trap 2`. The plan is `white, orange,
  teal, black` at ΔE 2.19, which those inks also give with the white as a base. White should stay on
  12 pixels, and is solid on 16.
- **Soft edges get too much of it**, which is the pale rim that NOTES.md rules out. One pixel of
  #1fdc25 at alpha 128, with the first job and no choke, gets 128 of white. With just the three inks
  in stock, it gets 64.

It isn't rare. Of 745 random designs of 1 to 5 flat colors, on the example's shirts with 2 to 5
screens, 32 had the base's white printed first but not as a base.

### For the owner to decide
The first two are gaps that README.md names, and the others follow the trap's ticket to the letter.
1. **An edge gets no trap where an exact color is printed later**, and the report doesn't say so. In
   the ticket's first case with #13294b exact in navy, `--trap 2` leaves gold on 3 pixels, not 5. Where
   two exact colors meet, as in a logo of brand colors, neither spreads in any order. This is the open
   question in NOTES.md.
2. **Plans that tie can take minutes**, and that needs no copies of an ink. With the 30 inks of
   bench/job.json all at opacity 0, one #000000 shirt, no base or exact color, and 3 screens, the
   benchmark painting took 5 min 11 s to be given no screens. On #141416 it took 15 s.
3. **`--trap 1` doesn't cross a blended edge.** Take 3 pixels of #ffb81c, one of #897134 and 3 of
   #13294b, on #ffffff with just gold and navy. The blended pixel is a tint of both, so `--trap 1` adds
   nothing, and `--trap 2` adds one pixel. So on such edges the trap is a pixel less than was asked for.
4. **The trap jumps a gap of bare shirt**, where no inks meet. Make that blended pixel transparent, and
   use `--trap 3`. The plan is then navy and gold, and navy goes under 2 of the 3 gold pixels, which
   it shows through. The preview's figure goes from 0.00 to 25.95.

### What else was tried, with nothing found
- 1,600 random small jobs against a plain version in Python, mixing exact colors, soft pixels,
  `--dots`, `--choke`, `--trap`, `--lpi` and `--least-gain`. That checked the choke and the trap pixel
  by pixel, the previews and their figures, the films' ink, `blank`, and rules 6, 7 and 9.
- The trap across bands, from 1 × 300,000 to 140,000 × 7 pixels, and widths on each side of deflate's
  window. Artwork of 29,400 pixels square with the trap, the choke and films took 64 s.
- Films from 1 to 29,972 dpi, and at 30,000 and 30,001 pixels wide.
- The largest `--screens`, `--tints` and `--overprints`, and a stock that's all opaque.
- A job with a byte order mark, a repeated field or control characters in a name. A PNG file that's
  cut short, doubled or piped in. An output folder that's a link, is in use by a second run or isn't
  empty, and a full standard output.
