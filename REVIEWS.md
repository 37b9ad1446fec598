# Reviews

## 2027-01-09, at c83da5b

One bug was found. Unless it says otherwise, an input has the inks and the base of example/job.json,
and no exact color.

### Bug: the white under the design isn't always the base, and then `--choke` does nothing
**Input.** 6 × 6 opaque pixels of #1fdc25, on the example's three shirts, with `--screens 3 --choke 2`.

**The right answer** is `white (base), teal, process yellow` at ΔE 26.92, with white on just the
middle 4 pixels. README.md says that `base` is "the white that may be printed under the others", and
is used if it's worth its screen. Here it has a screen, is printed first, and lies under all the
rest. The program gives just that answer once the 15 inks that it doesn't use are out of the job file.

**What it did.** The plan is `white, teal, process yellow`, with the same inks, order and ΔE, but no
base. White is solid on all 36 pixels, right up to the bare shirt. The masks and the report are the
same as without `--choke`, and there's no warning. The only sign is that `(base)` is missing.

The base's other rules are lost too:
- **The trap spreads it**, though "the base never spreads". Take a row of 6 pixels each of #179e9e,
  #151515 and #ff6a13, on the navy shirt with `--screens 4 --trap 2`. The plan is `white, orange,
  teal, black` at ΔE 2.19, which those inks also give with the white as a base. White should stay on
  12 pixels, and is solid on 16.
- **Soft edges get too much of it**, which is the pale rim that NOTES.md rules out. One pixel of
  #1fdc25 at alpha 128, with the first job and no choke, gets 128 of white. With just the three inks
  in stock, it gets 64.

It isn't rare. Of 745 random designs of 1 to 5 flat colors, on the example's shirts with 2 to 5
screens, 32 had the base's white printed first but not as a base.

### For the owner to decide
The first two are gaps that README.md names, and the others follow the trap's ticket to the letter.
1. **An edge gets no trap where an exact color is printed later**, and the report doesn't say so. In
   the ticket's first case with #13294b exact in navy, `--trap 2` leaves gold on 3 pixels, not 5. Where
   two exact colors meet, as in a logo of brand colors, neither spreads in any order. This is the open
   question in NOTES.md.
2. **Plans that tie can take minutes**, and that needs no copies of an ink. With the 30 inks of
   bench/job.json all at opacity 0, one #000000 shirt, no base or exact color, and 3 screens, the
   benchmark painting took 5 min 11 s to be given no screens. On #141416 it took 15 s.
3. **`--trap 1` doesn't cross a blended edge.** Take 3 pixels of #ffb81c, one of #897134 and 3 of
   #13294b, on #ffffff with just gold and navy. The blended pixel is a tint of both, so `--trap 1` adds
   nothing, and `--trap 2` adds one pixel. So on such edges the trap is a pixel less than was asked for.
4. **The trap jumps a gap of bare shirt**, where no inks meet. Make that blended pixel transparent, and
   use `--trap 3`. The plan is then navy and gold, and navy goes under 2 of the 3 gold pixels, which
   it shows through. The preview's figure goes from 0.00 to 25.95.

### What else was tried, with nothing found
- 1,600 random small jobs against a plain version in Python, mixing exact colors, soft pixels,
  `--dots`, `--choke`, `--trap`, `--lpi` and `--least-gain`. That checked the choke and the trap pixel
  by pixel, the previews and their figures, the films' ink, `blank`, and rules 6, 7 and 9.
- The trap across bands, from 1 × 300,000 to 140,000 × 7 pixels, and widths on each side of deflate's
  window. Artwork of 29,400 pixels square with the trap, the choke and films took 64 s.
- Films from 1 to 29,972 dpi, and at 30,000 and 30,001 pixels wide.
- The largest `--screens`, `--tints` and `--overprints`, and a stock that's all opaque.
- A job with a byte order mark, a repeated field or control characters in a name. A PNG file that's
  cut short, doubled or piped in. An output folder that's a link, is in use by a second run or isn't
  empty, and a full standard output.

## 2027-01-09, second review, at 603174c

No new bug was found. The code hasn't changed since the review above, so its bug and its four points
are still open. Inputs have the same defaults as there, and "black" is the #141416 shirt.

### For the owner to decide
Each of these follows a ticket to the letter, or is a gap that README.md names.
1. **From 5 screens up, the films can print far from the preview**, with no warning. The default angles
   start over, so screen 5's dots land right on screen 1's, while the preview takes tints to overlap
   at random. Take squares of 100 pixels of #caf54f, #2e220a, #71b88d, #6d0d85 and #8b6354 at 300 dpi,
   on black with `--screens 5 --lpi 50`. The second is #2d2108 in the preview. Printing the films dot
   by dot with the program's own model averages #121e08, which is 14.6 ΔE away. With a fifth angle of
   67.5, no square is over 1.2 away. One angle for all, as in `--angles 22.5`, does it with 2 screens:
   half tints of process cyan and magenta on #ffffff are 15.4 from a preview whose figure is 0.00.
2. **A second coat of white isn't choked**, so white still reaches bare shirt. Take 6 × 6 pixels of
   #ffed00 on black, with `--screens 3 --choke 2`. The plan is `white (base), white, process yellow`.
   The base is pulled back to 4 pixels, and the second white stays solid under the yellow on all 36.
   Unlike the bug above, this plan has its base. Of 100 random flat designs on black with 3 to 6
   screens, 36 had a second white straight on the base.
3. **An invisible haze turns the choke off.** Take a square of 10 pixels of #c8102e, exact in scarlet,
   in the middle of 20 × 20, on black with just white and scarlet and `--screens 2 --choke 2`. The base
   is choked to 36 pixels. If the ground is that color at alpha 1, as an eraser can leave it, the base
   stays on all 100, since a coverage of 1 isn't bare shirt. With `--dots 5-100` it's choked again.
4. **With 4 screens, the search often misses the best plan.** README.md gives 3 misses in 100 for small
   stocks, and has no rate for a full one. With these 18 inks, one shirt and `--tints 1`, it missed on
   86 of 300 random designs of 3 to 6 colors, and by over 1 ΔE on 28. The report told of a better plan
   on just 2. The worst was 9 pixels of #3f211d, 5 of #9be318, 6 of #707c99 and 3 of #ff41a8 on sand,
   at 24.51, where black, process magenta, sky and process yellow give 19.86. With 20 tints, of 600
   logos that 4 to 6 stocked screens print exactly, 23 got a costlier plan, at up to 3.08 ΔE.
5. **Finer tints can give a much worse plan**, and the report doesn't say that it stopped trying them
   all. Take 7 pixels of #215f04, 3 of #d9b387 and 1 of #247344, on sand with 3 screens. That's 0.85 by
   default, 6.53 with `--tints 21` and 6.34 with `--tints 100`.
6. **An exact color can be all but invisible**, with no warning. Take 9,900 pixels of #69b3e7 and 100
   of #ffed00, exact in process yellow, on black with 2 screens. The plan has no base, so the yellow
   prints as #201e00. It does keep its ink, and the preview shows it.

### What else was tried, with nothing found
- 503 random jobs against a plain version in C, large enough to use the shortcuts: up to 108,900 pixels
  of noise, grain or gradient, 64 shirts, 11 screens, 255 tints and 6 overprints. That checked each
  opaque color's mixture and the plan's ΔE, rule 7 up to 6 screens, and rule 9 on 263 of them.
- 3,398 films of flat tints, from 72 to 600 dpi, at random `--lpi` and angles. Over a square inch, the
  black share was always within 1 point of the mask's.
- 1,500 PNG files from an encoder made to be awkward, with 15-bit codes, the longest distances, and
  chunks as small as a byte. A run's own mask, film and preview as the artwork.
- The example on one core, and under valgrind, which has no AVX-512. Every file was the same.
- Times with 500 inks, 64 shirts, 255 tints, and up to 18 screens. The longest was 39 s, for the
  benchmark painting with 12 screens and no exact color.
- Paths with links, `..` or odd bytes, a job from a pipe, long names outside ASCII, and odd numbers in
  the job and the options.
