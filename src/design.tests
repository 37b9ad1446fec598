import ./plain
import ./studio { cyan, job_on, pixel, red, white, yellow }

const detail = Detail { tints: 2, overprints: 2 }

fn mismatch_of(design: Design, draft: Draft) -> Mismatch { design.mismatch(draft, detail) }

test "an overprint or a tint can match a color that no ink has" {
  design = studio.design(job_on([0xffffff]), [pixel(0x00ff00), pixel(0xffff7f)])
  expect mismatch_of(design, Draft { inks: [cyan, yellow], has_base: false }) == 0
  expect mismatch_of(design, Draft { inks: [yellow], has_base: false }) > 0
}

test "on a dark shirt, a transparent ink needs white under it, and not over it" {
  design = studio.design(job_on([0x000000, 0xffffff]), [pixel(0xffff00)])
  expect mismatch_of(design, Draft { inks: [white, yellow], has_base: true }) == 0
  expect mismatch_of(design, Draft { inks: [yellow, white], has_base: false }) > 0
}

test "an exact color is judged in its own ink, even if another is nearer" {
  design = studio.design(job_on([0xffffff], [(0xffff00, red)]), [pixel(0xffff00)])
  expect mismatch_of(design, Draft { inks: [red, yellow], has_base: false })
    == 255 * color.distance(Rgb.unpack(0xffff00).lab(), Rgb.unpack(0xff0000).lab())
}

test "an exact color has to be visible in the artwork" {
  expect studio.design(job_on([0], [(0xff0000, red)]), [
    pixel(0xff0001),
    pixel(0xff0000, 0),
  ]) fails NotInArtwork { .. }
}

test "white on a bare black shirt is off by 100, and nothing is off by 0" {
  design = studio.design(job_on([0, 0]), [pixel(0xffffff), pixel(0xffffff, 9), pixel(0xff0000, 0)])
  expect design.delta_e(mismatch_of(design, Draft { inks: [], has_base: false })) == 100.0
  expect studio.design(job_on([0]), [pixel(0xff0000, 0)]).delta_e(0) == 0.0
}

test "the mismatch is that of trying every coverage on every pixel" (seed: Int, has_base: Bool) {
  (given, pixels) = studio.random_job(seed)
  inks: List<Size> = [given.inks.size - 1, 0]
  var expected: i128 = 0
  for wanted in pixels {
    var best = Int.max_value()
    for first in [u8(0), 128, 255] {
      for second in [u8(0), 128, 255] {
        distance = given.shirts.sum(shirt => {
          under = press.print(shirt.color, given.inks[inks[0]], first)
          color.distance(wanted.color.lab(), press.print(under, given.inks[inks[1]], second).lab())
        })

        best = min(best, distance)
      }
    }

    expected += best * wanted.alpha
  }

  design = studio.design(Job { ..given, exact: [] }, pixels)
  expect mismatch_of(design, Draft { inks, has_base }) == expected
}

test "each level gives a bound, and the last gives the plain mismatch" (seed: Int, has_base: Bool) {
  (given, pixels) = studio.random_job(seed, colors: 400)
  (design, draft) =
    (studio.design(given, pixels, 1), Draft { inks: [given.inks.size - 1, 0], has_base })
  expected = plain.mismatch(given, pixels, draft, detail)
  expect design.ladder.exact_level() == 2 and mismatch_of(design, draft) == expected
  expect design.bound(draft, detail, each(0, 1)) <= expected
}

test "a tiny sketch gives a bound too, and leaves the other levels as they are" {
  (count, alphas) = (each(3000, 12_000), each(1, 255))
  pixels = List.filled_by(count, i => pixel(u32(i * 1381), u8(1 + i % alphas)))
  (given, draft) =
    (job_on([0x303030, 0xffffff]), Draft { inks: [red, cyan], has_base: each(false, true) })
  usual = studio.design(given, pixels)
  design = usual.with_tiny_sketch()
  expect design.ladder.exact_level() == usual.ladder.exact_level() + 1
  expect design.bound(draft, detail, 0) <= design.bound(draft, detail, 1)
  expect design.bound(draft, detail, 1) == usual.bound(draft, detail, 0)
  expect mismatch_of(design, draft) == plain.mismatch(given, pixels, draft, detail)
}

test "a draft that's large enough for a sieve gets the plain version's recipes" {
  set_time_limit(120s)
  (given, pixels) = studio.random_job(each(1, 2), colors: 60)
  design = studio.design(Job { ..given, exact: [] }, pixels, 1)
  draft = Draft { inks: [0, 1, 2, 3].map(ink => ink % given.inks.size), has_base: true }
  fine = Detail { tints: 19, overprints: 3 }
  predicted = plain.predict(given, draft, fine)
  expect design.nearest_recipes(draft, fine)
    == design.palette.colors().map(own => u32(plain.nearest(own.lab(), predicted).0))
}

test "and so does one that takes several rounds, with the sieve tightened between them" {
  set_time_limit(120s)
  pixels = List.filled_by(12, i => pixel(u32(i * 0x14_fb35)))
  given = job_on([0x303030])
  draft = Draft { inks: [white, cyan, red, yellow], has_base: true }
  fine = Detail { tints: 28, overprints: 3 }
  (design, predicted) = (studio.design(given, pixels, 1), plain.predict(given, draft, fine))
  expect predicted[0].size > 700_000
  expect design.nearest_recipes(draft, fine)
    == design.palette.colors().map(own => u32(plain.nearest(own.lab(), predicted).0))
}
