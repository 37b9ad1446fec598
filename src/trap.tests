import random
import ./design { Design }
import ./dots { Dots, any_dots }
import ./job { Job }
import ./nearby { Distance }
import ./picture { Picture, Pixel }
import ./plain
import ./press { Plan }
import ./recipes { Detail }
import ./separation { Separator }
import ./studio { black, cyan, job_on, picture_of, pixel, red, white, yellow }

type Side = Int where 1 <= it <= 24

fn whole_masks(choke: Choke, distance: Spread) -> List<Mask> {
  bands = List.filled_by(choke.artwork.bands.size, band => Trap { choke, distance }.masks(band))
  List.filled_by(bands[0].size, screen => bands.flat_map(masks => masks[screen]))
}

// What the trap should give at one pixel of a screen that isn't the base. `masks` have no trap, and
// `unchoked` have no choke either.
fn plain_coverage(
  masks: [Mask],
  unchoked: [Mask],
  screen: Size,
  width: Size,
  i: Size,
  distance: Int,
) -> u8 {
  if not masks[screen + 1..].any(later => later[i] == 255) { return masks[screen][i] }

  var to_solid = F64.infinity(), to_bare = F64.infinity()
  for y in max(i / width - distance, 0)..=min(i / width + distance, masks[0].size / width - 1) {
    for x in max(i % width - distance, 0)..=min(i % width + distance, width - 1) {
      away = F64((x - i % width).pow(2) + (y - i / width).pow(2)).sqrt()
      if masks[screen][y * width + x] == 255 { to_solid = min(to_solid, away) }
      if unchoked.all(mask => mask[y * width + x] == 0) { to_bare = min(to_bare, away) }
    }
  }

  if to_solid > F64(distance) or to_bare < to_solid { masks[screen][i] } else { 255 }
}

// The artwork has to be a single band.
fn expect_plain_masks(choke: Choke, distance: Spread) {
  (given, plan) = (choke.separator.design.job, choke.separator.plan)
  (pixels, width) = (choke.artwork.pixels(), choke.artwork.canvas.width)
  (unchoked, untrapped) = (choke.separator.separate(pixels), choke.masks(0))
  var expected = copy untrapped
  for screen in Int(plan.has_base)..plan.screen_count() {
    for i, own in pixels {
      if given.exact.any(exact => exact.color == own.color) { continue }
      if plan.inks[screen] == given.base
          and plain.is_near_bare_shirt(unchoked, width, i, choke.distance) {
        continue
      }

      expected[screen][i] = plain_coverage(untrapped, unchoked, screen, width, i, distance)
    }
  }

  expect whole_masks(choke, distance) == expected
}

test "the masks are the plain version's" (
  seed: Int,
  width: Side,
  distance: Spread,
  choked_by: Distance,
  has_base: Bool,
  mesh: Dots,
) {
  (stocked, drawn) = studio.random_job(seed)
  given = Job { ..stocked, base: 0 }
  var rng = random.new(seed), plan = Plan { inks: [0, given.inks.size - 1, 0], has_base }
  for ink in 0..given.inks.size { plan.inks.push_unique(ink) }

  // Most pixels are the last ink's color, so that the others have somewhere to spread.
  ground = Pixel { color: given.inks[plan.inks[plan.inks.size - 1]].color, alpha: 255 }
  pixels = List.filled_by(width * (2 + rng.below(22)), i => {
    if i < 2 { drawn[i] } else if rng.chance(0.8) { ground } else { drawn[rng.below(drawn.size)] }
  })

  (artwork, dots) = (picture_of(width, pixels), each(any_dots, mesh))
  design = Design.new(given, artwork.bands)
  separator = Separator.new(design, plan, Detail { tints: 3, overprints: 2, dots })
  expect_plain_masks(Choke.new(separator, artwork, choked_by), distance)
}

type Near = Int where 1 <= it <= 3

// Few pixels are bare, and the rest are solid prints, so that most inks have somewhere to spread.
fn patches(seed: Int, width: Size) -> List<Pixel> {
  var rng = random.new(seed)
  paints: List<u32> = [0xffffff, 0xffff00, 0x00ffff, 0x00ff00, 0xff0000, 0x000000]
  List.filled_by(width * (1 + rng.below(12)), _ => {
    pixel(paints[rng.below(paints.size)], if rng.chance(0.05) { 0 } else { 255 })
  })
}

test "and so they are for solid patches with holes among them" {
  seed = each(0..32)
  artwork = picture_of(16, patches(seed, 16))
  design = Design.new(job_on([0x404040]), artwork.bands)
  plan = Plan { inks: [white, red, white, yellow, cyan, black], has_base: true }
  separator = Separator.new(design, plan, Detail { tints: 1, overprints: 3 })
  expect_plain_masks(Choke.new(separator, artwork, seed / 16), 1 + seed % 8)
}

test "beside bare shirt, no white is left under a solid ink to peek out" (
  seed: Int,
  width: Side,
  distance: Spread,
  choked_by: Near,
  has_base: Bool,
) {
  (given, pixels) = (job_on([0x404040]), patches(seed, width))
  var rng = random.new(seed), inks: List<Size> = [white, black, red, yellow, cyan]
  rng.shuffle(edit inks)
  if has_base { inks.insert(0, white) }

  (artwork, plan) = (picture_of(width, pixels), plain.plan_of(given, inks))
  design = Design.new(given, artwork.bands)
  separator = Separator.new(design, plan, Detail { tints: 1, overprints: 3 })
  masks = whole_masks(Choke.new(separator, artwork, choked_by), distance)
  unchoked = separator.separate(pixels)
  for i in 0..pixels.size {
    if not plain.is_near_bare_shirt(unchoked, width, i, choked_by) { continue }
    for screen, ink in inks {
      if ink == white and unchoked[screen + 1..].any(later => later[i] == solid) {
        expect masks[screen][i] == 0
      }
    }
  }
}

const solids = Detail { tints: 1, overprints: 1 }

test "it reaches across several bands, and not round the end of a row" {
  set_time_limit(120s)
  (width, height, distance) = (44_000, 13, 3)
  var pixels = List.filled(width * height, pixel(0x000000))
  for i in [0, 5 * width + 10, 6 * width + 20, 8 * width - 1, 12 * width + 5] {
    pixels[i] = pixel(0xffff00)
  }

  artwork = picture_of(width, pixels)
  expect artwork.canvas.band_height() == 2

  design = Design.new(job_on([0xffffff]), artwork.bands)
  separator = Separator.new(design, Plan { inks: [yellow, black], has_base: false }, solids)
  choke = Choke.new(separator, artwork, 0)
  (untrapped, spread_yellow) = (whole_masks(choke, 0), whole_masks(choke, distance)[0])
  expect spread_yellow.count(coverage => coverage == solid) == 11 + 29 + 29 + 18 + 18
  for y in 0..height {
    for i in y * width - 5 * min(y, 1)..y * width + 30 {
      expect spread_yellow[i] == plain_coverage(untrapped, untrapped, 0, width, i, distance)
    }
  }
}

test "it sees bare shirt that's in another band" {
  set_time_limit(120s)
  (width, height) = (44_000, 6)
  var pixels = List.filled(width * height, pixel(0x000000))
  (pixels[width], pixels[3 * width]) = (pixel(0xffff00), pixel(0, 0))
  artwork = picture_of(width, pixels)
  expect artwork.canvas.band_height() == 2

  design = Design.new(job_on([0xffffff]), artwork.bands)
  separator = Separator.new(design, Plan { inks: [yellow, black], has_base: false }, solids)
  spread_yellow = whole_masks(Choke.new(separator, artwork, 0), 4)[0]
  expect List.filled_by(height, y => spread_yellow[y * width]) == [255, 255, 255, 0, 0, 0]
}

// Returns the masks for one row, with a trap of 1.
fn trapped_row(
  shirt: u32,
  pixels: [Pixel],
  plan: Plan,
  exact: [(u32, Size)] = [],
  dots: Dots = any_dots,
) -> List<Mask> {
  artwork = picture_of(pixels.size, pixels)
  design = Design.new(job_on([shirt], exact), artwork.bands)
  separator = Separator.new(design, plan, Detail { ..solids, dots })
  whole_masks(Choke.new(separator, artwork, 0), 1)
}

test "an ink spreads under any later one, whatever the overprints, and spreads just once" {
  pixels =
    [u32(0x000000), 0x000000, 0xffff00, 0x000000, 0x00ffff, 0xffffff].map(bits => pixel(bits))
  expect trapped_row(0xffffff, pixels, Plan { inks: [yellow, cyan, black], has_base: false })
    == [[0, 255, 255, 255, 0, 0], [0, 0, 0, 255, 255, 0], [255, 255, 0, 255, 0, 0]]
}

test "the base never spreads, but a later screen of its white does" {
  pixels = [pixel(0xffffff), pixel(0x000000)]
  expect trapped_row(0x808080, pixels, Plan { inks: [white, black], has_base: true })
    == [[255, 0], [0, 255]]

  plan = Plan { inks: [white, white, black], has_base: true }
  expect trapped_row(0x808080, pixels, plan, [(0xffffff, white)])
    == [[255, 0], [255, 255], [0, 255]]
}

test "white that's printed first spreads in a job that has no base" {
  artwork = picture_of(2, [pixel(0xffffff), pixel(0x000000)])
  design = Design.new(Job { ..job_on([0x808080]), base: none }, artwork.bands)
  separator = Separator.new(design, Plan { inks: [white, black], has_base: false }, solids)
  expect whole_masks(Choke.new(separator, artwork, 0), 1) == [[255, 255], [0, 255]]
}

test "white that's choked away doesn't spread, and nothing spreads under it" {
  // The border is a tint of yellow on solid white, and the middle is solid black.
  pixels = List.filled_by(9, i => pixel(if i == 4 { 0x000000 } else { 0xffff7f }))
  artwork = picture_of(3, pixels)
  design = Design.new(job_on([0x0000ff]), artwork.bands)
  inks: List<Size> = if each(false, true) {
    [red, white, yellow, black]
  } else {
    [red, black, white, yellow]
  }

  plan = Plan { inks, has_base: false }
  separator = Separator.new(design, plan, Detail { tints: 2, overprints: 2 })
  (unchoked, choked) = (Choke.new(separator, artwork, 0), Choke.new(separator, artwork, 1))
  expect whole_masks(unchoked, 1)[1] != whole_masks(unchoked, 0)[1]
  expect whole_masks(choked, 1) == whole_masks(choked, 0)
}

test "nothing spreads under an exact color, though its own ink spreads under others" {
  pixels = [u32(0xffff00), 0xff0000, 0x000000].map(bits => pixel(bits))
  plan = Plan { inks: [yellow, red, black], has_base: false }
  expect trapped_row(0xffffff, pixels, plan) == [[255, 255, 0], [0, 255, 255], [0, 0, 255]]
  expect trapped_row(0xffffff, pixels, plan, [(0xff0000, red)])
    == [[255, 0, 0], [0, 255, 255], [0, 0, 255]]
}

test "a soft pixel only counts as solid if the mesh makes it so" {
  pixels = [pixel(0x000000, 250), pixel(0xffff00), pixel(0, 0), pixel(0xffff00, 250), pixel(0)]
  plan = Plan { inks: [yellow, black], has_base: false }
  expect trapped_row(0xffffff, pixels, plan) == [[0, 255, 0, 250, 0], [250, 0, 0, 0, 255]]
  expect trapped_row(0xffffff, pixels, plan, dots: Dots { low: 10, high: 85 })
    == [[255, 255, 0, 255, 255], [255, 0, 0, 0, 255]]
}

test "a plan with no screens, or with just one, has nothing to trap" {
  pixels = [pixel(0xffffff), pixel(0x000000)]
  expect trapped_row(0, pixels, Plan { inks: [], has_base: false }).is_empty()
  expect trapped_row(0, pixels, Plan { inks: [white], has_base: each(false, true) }) == [[255, 0]]
}
