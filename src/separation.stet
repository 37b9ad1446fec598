// Separates the artwork into a coverage mask for each screen of a plan.
import parallel
import ./design { Design }
import ./job { Exact, InkId }
import ./picture { Pixel }
import ./press { Coverage, Plan, solid }
import ./recipes { Detail, Recipes }

// A coverage for each pixel of the artwork.
pub type Mask = List<Coverage>

// `pixels` are those that the design was made from.
pub fn separate(design: Design, pixels: [Pixel], plan: Plan, detail: Detail) -> List<Mask> {
  claim result.size == plan.screen_count()
  claim every screen, mask in result {
    mask.size == pixels.size
      and every i, pixel in pixels { is_faithful(mask[i], pixel, plan, screen, design.job.exact) }
  }

  all = Recipes.new(plan.screen_count(), plan.has_base, detail)
  nearest = design.nearest_recipes(plan, all)
  parallel.filled_by(plan.screen_count(), screen => {
    by_recipe = all.coverages(screen)
    by_color = nearest.map(recipe => by_recipe[recipe])
    pixels.map(pixel => coverage_at(pixel, design, plan, screen, by_color))
  })
}

// What a studio relies on, for one pixel on one screen.
pub spec fn is_faithful(
  coverage: Int,
  pixel: Pixel,
  plan: Plan,
  screen: Int,
  exact: [Exact],
) -> Bool {
  // No screen prints more than the artwork's alpha, so a transparent pixel stays bare.
  if coverage > pixel.alpha { return false }

  // An exact color gets all of its own ink, and none of any other but the base.
  marked = exact.first_where(entry => entry.color == pixel.color) else return true
  if plan.inks.get(screen) == marked.ink { return coverage == pixel.alpha }
  coverage == 0 or (plan.has_base and screen == 0)
}

// `by_color` has this screen's coverage for each color of the palette.
fn coverage_at(
  pixel: Pixel,
  design: Design,
  plan: Plan,
  screen: Int,
  by_color: [Coverage],
) -> Coverage {
  if pixel.alpha == 0 { return 0 }

  marked = design.job.exact.first_where(entry => entry.color == pixel.color)
  full = if marked is some(exact) {
    plan.exact_coverage(screen, exact.ink)
  } else {
    by_color[design.palette.find(pixel.color) else panic("the palette has each visible color")]
  }

  // A base fades twice as fast as what's on it, or it would show as a pale rim round soft edges.
  faded = fade(full, pixel.alpha)
  is_assigned = marked is some(exact) and plan.inks[screen] == exact.ink
  if plan.is_base(screen) and not is_assigned { fade(faded, pixel.alpha) } else { faded }
}

fn fade(coverage: Coverage, alpha: u8) -> Coverage { u8((Int(coverage) * alpha + 127) / 255) }
