// One artwork on one job's shirts: says how well a plan would print it, and with which recipes.
import ./color { Rgb }
import ./job { Exact, Job }
import ./matches { Matches }
import ./mixer { Mixer }
import ./palette { Palette }
import ./picture { Pixel }
import ./press { Plan }
import ./recipes { Detail, Recipes }
import ./targets { Target, Targets }

// The squared distance between the artwork and its print, added up over every shirt and every
// pixel, with each pixel weighted by its alpha.
pub type Mismatch = i128

// `targets` has the palette's colors in the same order. The exact ones have no weight there, since
// they don't get their nearest recipe.
pub type Design {
  pub readonly job: Job,
  pub readonly palette: Palette,
  targets: Targets,
  exact_weights: List<Size>,
}

// A mistyped exact color would otherwise leave the real one free to be printed in any ink.
pub data NotInArtwork { color: Rgb }

NotInArtwork is Shown {
  fn text(self) -> LogLine {
    "{@color} is marked as exact, but the artwork doesn't have it"
  }
}

pub fn Design.new(take job: Job, pixels: [Pixel]) -> Design {
  palette = Palette.of(pixels)
  var wanted = List.filled_by(palette.colors.size, i => {
    Target { lab: palette.colors[i].lab(), weight: palette.weights[i] }
  })

  var exact_weights = List<Size>()
  for exact in job.exact {
    position = palette.find(exact.color) else fail NotInArtwork { color: exact.color }
    exact_weights.push(replace(edit wanted[position].weight, 0))
  }

  Design { job, palette, targets: Targets.new(wanted), exact_weights }
}

pub fn Design.mismatch(self, plan: Plan, detail: Detail) -> Mismatch {
  recipes = Recipes.new(plan.screen_count(), plan.has_base, detail)
  var total = @matches(plan, recipes).total_distance()
  for i, exact in @job.exact {
    total += i128(@exact_weights[i]) * @exact_distance(plan, exact)
  }

  total
}

// Returns the recipe for each color of the palette. `recipes` are those for the plan's shape.
pub fn Design.nearest_recipes(self, plan: Plan, recipes: Recipes) -> List<u32> {
  @matches(plan, recipes).winners(@palette.colors.size)
}

// Returns the root mean square of the color differences that a mismatch adds up, in ΔE.
pub fn Design.delta_e(self, mismatch: Mismatch) -> F64 {
  if @palette.colors.is_empty() { return 0.0 }
  mean = F64(mismatch) / F64(@palette.weights.sum()) / F64(@job.shirts.size)
  mean.sqrt() / F64(color.units_per_delta_e)
}

fn Design.matches(self, plan: Plan, recipes: Recipes) -> Matches {
  rivals = Mixer.new(@job, plan.inks, recipes).candidates()
  Matches.among(@targets, @job.shirts.size, rivals)
}

fn Design.exact_distance(self, plan: Plan, exact: Exact) -> Int {
  @job.shirts.sum(shirt => {
    var printed = shirt.color
    for screen, ink in plan.inks {
      printed = press.print(printed, @job.inks[ink], plan.exact_coverage(screen, exact.ink))
    }

    color.distance(exact.color.lab(), printed.lab())
  })
}
