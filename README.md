# Shirt Ink Chooser

This command helps a print shop choose a few of its stocked inks for a shirt design. Each ink is
pushed onto the shirt through its own *screen*, which is a mesh stencil that takes time to prepare. So
a shop wants the best print that it can get from just a few of them.

You give it the artwork, your shirt colors and your inks. It predicts every tint and overprint that a
set of inks can make, compares them with every color of the artwork, and tries other inks and printing
orders. The inks that it chooses, in their order, are the *plan*. It writes a *mask* for each screen,
which is a gray picture of where that ink goes, and a preview on each shirt. It also says what one
more screen would buy.

## Choosing inks
Build the program, and ask for the example's plan with four screens:

    stet build -o tmp/shirt-ink
    tmp/shirt-ink example/job.json example/sunset.png --screens 4 --out tmp/sunset

It saves its files in tmp/sunset, and prints this report:

```
Screens in printing order, using 4 of 4:
  1  white (base)    screen-1-white-base.png
  2  scarlet         screen-2-scarlet.png         exact: #c8102e
  3  process yellow  screen-3-process-yellow.png
  4  royal           screen-4-royal.png

Previews:
  black  preview-1-black.png  ΔE 9.76
  navy   preview-2-navy.png   ΔE 9.65
  sand   preview-3-sand.png   ΔE 9.17

Difference from the artwork, over all shirts:
   screens     ΔE  inks
         1  46.12  scarlet
         2  35.12  white (base), scarlet
         3  23.28  sky, scarlet, gold
>        4   9.50  white (base), scarlet, process yellow, royal
         5   3.14  white (base), scarlet, lemon, process cyan, process magenta

One more screen would lower ΔE from 9.50 to 3.14, by 67.0%.
```

The *base* is a layer of white that's printed first, so that the other inks show on a dark shirt. It
takes one of your screens. The row marked `>` is your plan, and the row below it is the *quote* for
one more screen.

ΔE says how far a print is from the artwork, and about 2 is just noticeable. It's the root mean square
distance in CIELAB, in which each pixel counts by its alpha, or how opaque it is. The figure beside a
preview is that preview's own distance from the artwork as laid on that shirt, with its channels
blended by alpha. The table and the choice of plan match partly transparent pixels as if they were
opaque, so judge soft artwork by the previews' figures.

## Going on to films
A *film* is a mask that has been turned into black dots, ready to burn onto a screen. This run writes
one for each screen too:

    tmp/shirt-ink example/job.json example/sunset.png --screens 4 --out tmp/films \
        --lpi 45 --dots 10-90 --choke 1 --trap 1

Its report begins like this:

```
Screens in printing order, using 4 of 4:
  1  white (base)    screen-1-white-base.png      film-1-white-base.png
  2  scarlet         screen-2-scarlet.png         film-2-scarlet.png         exact: #c8102e
  3  royal           screen-3-royal.png           film-3-royal.png
  4  process yellow  screen-4-process-yellow.png  film-4-process-yellow.png
```

- `--lpi 45` asks for films with 45 dots to the inch.
- `--dots 10-90` says that your mesh only holds tints from 10% to 90%. That can change the plan, as it
  changes the order here.
- `--choke 1` asks for a *choke* of one pixel. That pulls the white back from the edges of the design,
  so that it can't peek out from under the other inks if the press slips.
- `--trap 1` asks for a *trap* of one pixel. That spreads each ink a little way under the later inks
  beside it, so that a slip leaves no gap between them.

[Finishing](#finishing) has the rules for each of these.

## Input
The artwork is any PNG file, taken as sRGB. The job is a JSON file, such as:

```json
{
  "shirts": [{"name": "black", "color": "#141416"}],
  "inks": [
    {"name": "white", "color": "#fafaf7", "opacity": 92},
    {"name": "scarlet", "color": "#c8102e", "opacity": 60}
  ],
  "base": "white",
  "exact": [{"color": "#c8102e", "ink": "scarlet"}]
}
```

- `shirts` lists up to 64 colors, which all share one set of masks.
- `inks` lists your stock. An ink's `color` is that of a solid print on white. Its `opacity` is a whole
  percentage, from 0 for a *dye* that only tints what's beneath it, to 100 for an ink that hides it.
- `base` names the white that may be printed under the others, and can be left out. That white is used
  only if it's worth its screen, and can go on a second screen for highlights. Whenever it's printed
  first, it's the base, even if an exact color would be nearer without it.
- `exact` lists any artwork colors that must be a solid print of one ink, such as a brand's red.

Each color that isn't exact gets the nearest *mixture*, which is a tint or an overprint of the plan's
inks.

`--tints N` sets the steps from no ink to solid, which is 20 by default. With 1, opaque artwork gets
no halftones, but partly transparent pixels, such as those of soft edges, still do. `--overprints N`
sets how many inks may lie on one spot apart from the base, which is 3 by default.

`--least-gain X` sets how much ΔE a screen has to be worth, from 0 to 100 with at most two decimals.
The default is 0.25. A plan's cost is its unrounded ΔE plus X for each screen, counting the base. The
lower cost is better, and fewer screens win a tie, so with 0 any gain is enough. A small detail can be
worth less than X. To keep it, lower X, or mark its color as exact, since that ink always has a screen.

## Finishing
A mask gives each pixel a *coverage*, from 0 for no ink to 255 for solid.

### Dots
`--dots LOW-HIGH` gives the tints that your mesh holds, in whole percentages. The default is 0-100. A
coverage is *printable* if it's none, solid, or in that range when it's rounded to the nearest percent.
Plans are chosen, measured and quoted with only the printable steps of `--tints`. A soft pixel's faded
coverage goes to the nearest printable one, and the lighter on a tie.

### The choke
`--choke N` pulls every screen of the base's white back from bare shirt, even in a plan that has no
base. N is from 0 to 16 pixels, and is 0 by default. *Bare shirt* is all that's outside the picture,
and each pixel where no screen would print.

Within N pixels of bare shirt, such a screen is multiplied by (255 − H) / 255 and made printable, where
H is the mixture's heaviest coverage on the screens after that one, before fading. So white goes from
under solid ink, and stays where it's the color that shows. An exact color's own ink is never choked.
The plan and the table ignore the choke, and the masks, the previews and their figures show it.

### The trap
`--trap N` spreads inks under later ones. N is from 0 to 8 pixels, and is 0 by default.
A screen becomes solid where a later screen is solid, if it's solid itself at most N pixels away, in
a straight line between centers.
- Both are judged by the masks without the trap, after `--dots` and the choke. So a tint doesn't
  spread, nothing spreads under tints alone, and ink that has spread doesn't spread again.
- An ink doesn't spread to a pixel that's nearer to bare shirt than to that ink's nearest solid pixel.
  On a tie, it spreads. Bare shirt is as for the choke, but the outside of the picture doesn't count.
- The base never spreads. A later screen of its white does, but not to within the choke's distance of
  bare shirt.
- Nothing spreads under an exact color, so an edge where that's printed later gets no trap. Its own
  ink spreads like any other.
- It can put more inks on one spot than `--overprints` allows. The plan, the table and the quote
  ignore the trap, and the masks, the films, the previews and their figures show it.

### Films
`--lpi N`, from 20 to 85, also writes a film for each mask, such as `film-2-scarlet.png`. It's a PNG
file with one bit a pixel, in which tints are round dots on a square grid, N to the inch.
- `--angles` turns the grids counterclockwise, by degrees from 0 to 90 with at most one decimal. The
  default is 22.5,52.5,82.5,7.5,37.5,67.5. Screens take them in printing order, and start over when
  they run out. The report warns of each film whose angle an earlier one has, counting 0 and 90 as the
  same, since their tints may not print as previewed.
- The artwork is enlarged by the smallest whole factor that reaches 600 dpi, and prints at its own size.
- Each side has half an inch of margin with a registration cross, and the top one has the film's name.
- The run is refused if the artwork has no physical resolution, has different ones across and down,
  or would need a film of over 30,000 pixels on a side.

## Output
`--out` has to be a new or empty folder, so that two plans' masks never mix. Masks are gray
positives at the artwork's size and resolution: black is solid ink, and a gray is a tint for your
RIP or `--lpi` to turn into dots. If a mask has no ink, its row in the report ends with `blank`.
`report.txt` is written last. The exit code is 1 for a job that can't be done as asked, 2 for a bad
option or input file, and 3 if the output couldn't be written.

## How far the plan can be from the best
With up to 3 screens, you get the best of all plans, in any order, with or without the base. Only
plans that have the base's white as the base when it's first are counted. That holds for any artwork,
with up to 30 inks, 8 shirts and 20 printable tints. With more screens for such a job, the plan is at
least as good as that one.

With over 20 printable tints, and within the other limits, the plan costs no more than the one that
`--tints 20` gives, when both are measured with your tints. That can add about the time of such a run.

Otherwise the search changes one ink at a time, so it can miss a plan that needs several changed
together, and a run with fewer inks in the job file can give a better plan. The reported ΔE is always
that of the plan that you get.

A run with one more screen can also come upon a better plan that doesn't need it. The report then
says so, and how to get that plan. For the same reason, its table can have two rows with the same
number of screens.

## Limits
- **From 4 screens up, the search can miss the best plan.** With 4 screens, 18 inks and `--tints 1`, a
  review found that it missed on 86 of 300 designs. The worst got ΔE 24.51, where the best plan has 19.86.
- **A ground at alpha 1 isn't bare shirt.** An eraser can leave such an invisible haze round a design,
  and it turns the choke off unless `--dots` clears it, as `--dots 5-100` does.
- **A blended edge takes a pixel off the trap.** The blended pixel is a tint of both inks, so `--trap 1`
  adds nothing there, and `--trap 2` adds one pixel.
- **An exact color in a dye can get no base on a dark shirt.** It keeps its ink, but can be all but
  invisible, and there's no warning. So look at the preview.
- **Tied plans can take minutes,** since each has to be measured in full. That can happen without any
  copies of an ink, as with a large painting and 30 dyes on a #000000 shirt.
- **A plan can spend a screen just so that white isn't first.** That happens where the base would harm
  an exact color, and the screen can even be a `blank` one.
- **The colors are a model's predictions,** which haven't been compared with real prints.
- **A gradient's masks can have stripes that the preview doesn't show.** Each color gets its nearest
  mixture by itself, so the masks can alternate between two mixtures that look alike.

## Speed
Most jobs take seconds. These were timed on four cores with AVX-512, for artwork of 3600 × 4800 pixels
with 30 inks and 4 shirts:

| Artwork | Screens | Time | Memory |
|-|-|-|-|
| A flat logo | 4 | 0.3 s | 50 MB |
| A painting with a million colors | 6 | 3 s | 175 MB |
| The same painting | 8 | 8 s | 195 MB |

A job with no exact color can take up to 10 s longer, since it has more plans to try. The choke, the
trap and films add under a second at that size. The largest artwork that can have films is 29,400
pixels square at 600 dpi, and with all three it takes about a minute and 4.4 GB.

To time it yourself, `bench/make_load.py FOLDER` writes the logo and the painting, which go with
`bench/job.json`.

## What's proved, and what's tested
The program is written in Stet, whose compiler proves claims about code. A rule that's *proved* holds
for every input, and one that's *only tested* has been checked on some. In short, it's proved that the
plan fits your screens, that transparent pixels stay bare and that exact colors keep their ink. How
good the plan is has only been tested.

`stet prove --thorough` checks the proofs, `stet test --thorough --scripts` runs the tests, and
`stet prove --list-claims` prints the claims. Each rule below says where its proof stops, and two
things apply to them all:
- Reading the options and the job, reading and writing the PNG format, and the report's wording are
  only tested. So a proof about a picture is about its pixels before they're written, or after
  they're read.
- The proofs are about runs that don't panic. Indexes, sizes and overflow that the compiler couldn't
  rule out are checked at run time.

**Screens.** It's proved that the plan never has more screens than there are, counting the base, and
that each exact color's ink has one. A run that succeeds has written one whole mask for each screen
of that plan, and no other. The files' names are only tested.

**The base.** It's proved that a plan has a base just if the base's white is printed first. That goes
for the plan that's separated, and for those of the table and the quote.

**Transparent and exact pixels.** These are proved for every pixel of every mask:
- A transparent pixel gets no ink.
- An exact color gets its own ink, at the printable coverage that's nearest to its alpha, and no
  other ink but the base.
- Before the choke, the base is solid under an opaque exact color, and fades as NOTES.md says under
  one that's partly transparent.
- No pixel gets more of an ink than the printable coverage that's nearest to its alpha.

That other colors fade from the right mixture is only tested.

**Printable dots.** It's proved that every coverage of every mask is one that the mesh holds, with or
without the choke and the trap. Any other goes to the nearest such one, or the lighter on a tie. That
plans use just the printable steps is only tested, and so is finding which masks are `blank`.

**The choke.** It's proved that it changes no masks but those of the base's white, never adds to them,
and leaves an exact color's own ink alone. It's applied to each such screen, at just the pixels within
its distance of bare shirt. How much white it takes away there, if any, is only tested.

**The trap.** It's proved that it never takes ink away, never changes the base's mask, and adds no
white where the choke is applied. Otherwise it makes a screen solid at each pixel that's under a later
solid one and isn't of an exact color, if that screen was already solid within its distance, and no
bare shirt is nearer. It changes no other pixel. It's also proved that it never carries an ink across
bare shirt: there's none in the box between a pixel that gains an ink and one that already had it.

**Films.** It's proved that each screen gets one, drawn from its mask's file on disk. Inside its
margins, a film has no ink where the mask has none, and no gap where it's solid. That the mask's rows
are read back in their right places is only tested. It's also proved that all films have one size,
with the artwork and the crosses on the same pixels. The size that a film prints at, its dots' shape,
size and grid, how its crosses and name look, and which artwork is refused are only tested. So are that
the default angles' dots overlap as previewed, and the report's warnings of shared angles.

**Previews.** It's proved that each shirt gets one, drawn from the masks' files on disk. Each pixel is
what those masks print there, in order. So it's the bare shirt where none has ink. The color that a
layer of ink makes is proved for a solid, opaque ink, and is otherwise only tested.

**The previews' figures.** A preview is measured a band of rows at a time. It's proved that each
band's total counts every pixel that's written, by its alpha and its distance from the artwork as laid
on that shirt. The conversion to CIELAB, and turning those totals into the figure, are only tested.

**The choice of plan** is only tested. Tests check that each screen gains more than the least gain,
that more screens never cost more, that costs are compared exactly, and that with up to 3 screens no
plan is better. `bench/misses.stet` checks that last for 1,800 flat designs with the example's stock.
Tests also check that finer tints never give such a run a costlier plan than 20 do.

**One more screen.** It's proved that the quoted plan needs at most one more screen than you have,
and that its measured ΔE is never higher than your plan's. Asking for that screen gives that very
plan at that very ΔE, if the search ends, and the search isn't refused. There's always a quote, unless
it would take too many mixtures. Counting those is only tested. So are that the quote finds an
improvement where there is one, and the figures and advice that the report prints from it.

**Integer distances.** Colors are compared 16 at a time in vector lanes, and shortcuts skip most of the
comparisons. That a whole run still gives a plain version's answers is only tested, since just the
comparison at its center is proved:
- The fast distance between a color and a mixture is exactly what a plain loop over the shirts adds up.
- Of the mixtures that it's compared with, each color ends up with the nearest, at its true distance,
  unless it already had one as near. That covers the vector code.
- The shortcuts that skip mixtures (`caps`, `sieve`) never skip one that's as near to a color as the
  best so far, however their floats round.
- For a single color, the stand-in colors that rule out plans (`sketch`) are further from any mixture,
  on average, by just the amount that's allowed for.

The rest is tested against plain versions in Stet, and the built program against one in Python:
- Every mixture is made, in its right colors, and is offered for comparison.
- Every color of the artwork is counted by its pixels' alphas, and ends up with a real mixture. Each
  pixel that isn't exact gets its color's mixture, and the first one wins a tie.
- The shortcuts that rule out plans, or share work between them, make the same choices as measuring
  each plan in full.
- For opaque artwork with no choke or trap, the masks print with exactly the reported difference.

**Failures.** It's proved that a picture only gets its name once it's synced to disk, and that the
report is written after the pictures. That a named file is whole after a kill, a power cut or a disk
fault, and that two runs never mix their files, are tested in simulation.
