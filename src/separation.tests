import ./cost
import ./plain
import ./search
import ./studio { black, cyan, job_on, pixel, red, white, yellow }

const coarse = Detail { tints: 2, overprints: 2 }

fn masks_of(shirt: u32, pixels: [Pixel], plan: Plan, exact: [(u32, Size)] = []) -> List<Mask> {
  design = studio.design(job_on([shirt], exact), pixels)
  Separator.new(design, plan, coarse).separate(pixels)
}

test "each pixel gets the tint or overprint that's nearest" {
  pixels = [pixel(0x00ff00), pixel(0xffff80), pixel(0xffffff), pixel(0x05fafa)]
  expect masks_of(0xffffff, pixels, Plan { inks: [cyan, yellow], has_base: false })
    == [[255, 0, 0, 255], [255, 128, 0, 0]]
}

test "ink fades with alpha and the base fades faster, down to nothing, even for an exact color" {
  pixels = [pixel(0xffff00), pixel(0xffff00, 128), pixel(0xffff00, 0), pixel(0xffffff, 0)]
  exact: List<(u32, Size)> = if each(false, true) { [(0xffff00, yellow)] } else { [] }
  expect masks_of(0, pixels, Plan { inks: [white, yellow], has_base: true }, exact)
    == [[255, 64, 0, 0], [255, 128, 0, 0]]
}

test "a base fades faster by as much as it's printed over, so a gradient has no step" {
  pixels = [u32(0xffffff), 0xffff7f, 0xffff00].map(bits => pixel(bits, 128))
  expect masks_of(0, pixels, Plan { inks: [white, yellow], has_base: true })
    == [[128, 96, 64], [0, 64, 128]]
}

test "white artwork that fades out on a dark shirt is printed as thick as its alpha" {
  pixels = [u8(255), 128, 11, 0].map(alpha => pixel(0xffffff, alpha))
  plan = search.search(studio.design(job_on([0]), pixels), 1, coarse, cost.any_gain).best.plan
  expect plan == Plan { inks: [white], has_base: true }
  expect masks_of(0, pixels, plan) == [[255, 128, 11, 0]]
}

test "an exact color keeps its ink, where the color next to it gets a nearer one" {
  pixels = [pixel(0x010101), pixel(0x010102)]
  plan = Plan { inks: [white, red, black], has_base: true }
  expect masks_of(0xffffff, pixels, plan, [(0x010101, red)]) == [[255, 0], [255, 0], [0, 255]]
}

test "the base lies under any exact color that isn't very faint, even if that looks worse" {
  pixels = [u8(255), 12, 11].map(alpha => pixel(0x000000, alpha))
  expect masks_of(0, pixels, Plan { inks: [white, cyan], has_base: true }, [(0x000000, cyan)])
    == [[255, 1, 0], [255, 12, 11]]
}

test "a chosen plan's masks leave transparent pixels bare, and exact ones to their ink" (
  seed: Int,
) {
  (given, pixels) = studio.random_job(seed)
  design = studio.design(given, pixels)
  plan = search.search(design, 3, coarse, cost.any_gain).best.plan
  for screen, mask in Separator.new(design, plan, coarse).separate(pixels) {
    for i, drawn in pixels {
      if drawn.alpha == 0 { expect mask[i] == 0 }
      exact = given.exact.first_where(entry => entry.color == drawn.color) else continue
      if plan.inks[screen] == exact.ink {
        expect mask[i] == drawn.alpha
      } else if plan.is_base(screen) {
        expect F64(mask[i]) == (F64(drawn.alpha) * F64(drawn.alpha) / 255.0).round()
      } else {
        expect mask[i] == 0
      }
    }
  }
}

test "a color that takes one screen blends into each shirt as the artwork does" (
  seed: Int,
  has_base: Bool,
  alpha: u8,
) {
  (given, drawn) = studio.random_job(seed)
  var plan = Plan { inks: [0, given.inks.size - 1], has_base }
  for exact in given.exact { plan.inks.push_unique(exact.ink) }

  colors = drawn.map(own => own.color) + given.inks.map(ink => ink.color)
  (opaque, soft) =
    (colors.map(color => Pixel { color, alpha: 255 }), colors.map(color => Pixel { color, alpha }))
  design = studio.design(given, opaque)
  separator = Separator.new(design, plan, coarse)
  (full, thinned) = (separator.separate(opaque), separator.separate(soft))
  for i in 0..colors.size {
    if full.count(mask => mask[i] > 0) != 1 { continue }
    for shirt in given.shirts {
      whole = plain.printed(given, plan.inks, shirt.color, screen => full[screen][i])
      shown = plain.printed(given, plan.inks, shirt.color, screen => thinned[screen][i])
      for (bare, solid, own) in [
        (shirt.color.red, whole.red, shown.red),
        (shirt.color.green, whole.green, shown.green),
        (shirt.color.blue, whole.blue, shown.blue),
      ] {
        // The coverage and the two printed colors are each rounded, by up to a half.
        blend = F64(bare) + (F64(solid) - F64(bare)) * F64(alpha) / 255.0
        expect (F64(own) - blend).abs() <= 1.5
      }
    }
  }
}

// `by_color` has each screen's coverage for each color of the palette.
fn plain_coverage(
  pixel: Pixel,
  design: Design,
  plan: Plan,
  screen: Int,
  by_color: [List<Coverage>],
) -> Coverage {
  if pixel.alpha == 0 { return 0 }

  if design.job.exact.first_where(entry => entry.color == pixel.color) is some(exact) {
    faded = fade(plan.exact_coverage(screen, exact.ink), pixel.alpha)
    return if plan.inks[screen] == exact.ink { faded } else { fade(faded, pixel.alpha) }
  }

  position = design.palette.find(pixel.color) else panic("the palette has each visible color")
  faded = fade(by_color[screen][position], pixel.alpha)
  if not plan.is_base(screen) { return faded }

  heaviest = by_color[1..].map(own => own[position]).max() else 0
  fade(faded, 255 - fade(heaviest, 255 - pixel.alpha))
}

test "a band's masks are the plain version's" (seed: Int, has_base: Bool, mesh: Dots) {
  dots = each(coarse.dots, mesh)
  detail = Detail { ..coarse, dots }
  (given, drawn) = studio.random_job(seed)
  pixels = drawn + drawn[..8].flat_map(own => List.filled(100, own))
  (design, plan) =
    (studio.design(given, pixels), Plan { inks: [0, given.inks.size - 1, 0], has_base })
  (predicted, all) = (plain.predict(given, plan.draft(), detail), Recipes.new(3, has_base, detail))
  nearest = design.palette.colors().map(own => plain.nearest(own.lab(), predicted).0)
  by_color = List.filled_by(3, screen => {
    by_recipe = plain.coverages(all, screen)
    nearest.map(recipe => by_recipe[recipe])
  })

  expect Separator.new(design, plan, detail).masks(studio.band_of(pixels)) == List.filled_by(
    3,
    screen => pixels.map(own => dots.nearest(plain_coverage(own, design, plan, screen, by_color))),
  )
}
