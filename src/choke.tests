import random
import ./design { Design }
import ./dots { Dots, any_dots }
import ./job { Job }
import ./picture { Pixel }
import ./plain { is_near_bare_shirt }
import ./press { Plan }
import ./recipes { Detail }
import ./studio { job_on, picture_of, pixel, red, white, yellow }

type Side = Int where 1 <= it <= 40

fn whole_masks(separator: Separator, artwork: Picture, distance: Distance) -> List<Mask> {
  choke = Choke.new(separator, artwork, distance)
  bands = List.filled_by(artwork.bands.size, band => choke.masks(band))
  List.filled_by(separator.plan.screen_count(), screen => bands.flat_map(masks => masks[screen]))
}

test "the masks are the plain version's" (
  seed: Int,
  width: Side,
  distance: Distance,
  has_base: Bool,
  mesh: Dots,
) {
  // The first ink is the base's white. It may be the base, be printed later, or both.
  (stocked, drawn) = studio.random_job(seed)
  given = Job { ..stocked, base: 0 }
  var rng = random.new(seed), inks = List<Size>.filled_by(given.inks.size, ink => ink)
  rng.shuffle(edit inks)
  if has_base { inks.insert(0, 0) }
  plan = plain.plan_of(given, inks)

  // Most pixels are opaque, or few would be far from bare shirt.
  pixels = List.filled_by(width * (2 + rng.below(38)), i => {
    own = drawn[if i < 2 { i } else { rng.below(drawn.size) }]
    if rng.chance(0.02) { own } else { Pixel { ..own, alpha: max(own.alpha, 200) } }
  })

  (artwork, dots) = (picture_of(width, pixels), each(any_dots, mesh))
  design = Design.new(given, artwork.bands)
  separator = Separator.new(design, plan, Detail { tints: 5, overprints: 2, dots })
  unchoked = separator.separate(pixels)
  var expected = copy unchoked
  for i, own in pixels {
    if given.exact.has(job.Exact { color: own.color, ink: 0 }) { continue }
    if own.alpha == 0 or not is_near_bare_shirt(unchoked, width, i, distance) { continue }
    mixture = separator.separate([Pixel { ..own, alpha: 255 }]).flatten()
    for screen, ink in plan.inks {
      if ink != 0 { continue }
      left = F64(unchoked[screen][i]) * F64(255 - (mixture[screen + 1..].max() else 0)) / 255.0
      expected[screen][i] = dots.nearest(u8(left.round().to_int() else panic("it's a number")))
    }
  }

  expect whole_masks(separator, artwork, distance) == expected
}

const solids = Detail { tints: 1, overprints: 1 }

test "it reaches across several bands, from a transparent pixel or one in the shirt's color" {
  set_time_limit(120s)
  (width, height, distance) = (44_000, 17, 3)
  var pixels = List.filled(width * height, pixel(0xffff00))
  (pixels[7 * width + 10], pixels[8 * width + 20]) = (pixel(0xffff00, 0), pixel(0x000000))
  artwork = picture_of(width, pixels)
  expect artwork.canvas.band_height() == 2

  (design, plan) =
    (Design.new(job_on([0]), artwork.bands), Plan { inks: [white, yellow], has_base: true })
  separator = Separator.new(design, plan, solids)
  (unchoked, base) =
    (whole_masks(separator, artwork, 0), whole_masks(separator, artwork, distance)[0])
  for y in 0..height {
    for i in y * width - 5 * min(y, 1)..y * width + 30 {
      expect (base[i] == 0) == is_near_bare_shirt(unchoked, width, i, distance)
    }
  }
}

test "an exact color's own white isn't choked, on either of its screens" {
  artwork = picture_of(2, [pixel(0xff0000), pixel(0xffffff)])
  design = Design.new(job_on([0], [(0xffffff, white)]), artwork.bands)
  plan = Plan { inks: [white, white, red], has_base: true }
  masks = whole_masks(Separator.new(design, plan, Detail { tints: 1, overprints: 3 }), artwork, 16)
  expect masks == [[0, 255], [0, 255], [255, 0]]
}

test "no white is choked in a job that has no base" {
  artwork = picture_of(1, [pixel(0xff0000)])
  design = Design.new(Job { ..job_on([0]), base: none }, artwork.bands)
  plan = Plan { inks: [white, red], has_base: false }
  masks = whole_masks(Separator.new(design, plan, Detail { tints: 1, overprints: 3 }), artwork, 16)
  expect masks == [[255], [255]]
}
