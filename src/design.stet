// One artwork on one job's shirts: says how well a draft would print it, and with which recipes.
import parallel
import ./color { Rgb }
import ./job { Exact, Job }
import ./ladder { Ladder }
import ./matches { Matches }
import ./mixer { Mixer }
import ./palette { Palette }
import ./picture { Band }
import ./press { Draft }
import ./recipes { Detail, Recipes }
import ./survey { Survey }
import ./targets { Target }

// The squared distance between the artwork and its print, added up over every shirt and every
// pixel, with each pixel weighted by its alpha.
pub type Mismatch = i128

// `ladder` has the palette's colors in the same order. The exact ones have no weight there, since
// they don't get their nearest recipe.
pub type Design {
  pub readonly job: Job,
  pub readonly palette: Palette,
  pub readonly ladder: Ladder,
  exact_weights: List<Size>,
  total_weight: Size,
}

// A mistyped exact color would otherwise leave the real one free to be printed in any ink.
pub data NotInArtwork { color: Rgb }

NotInArtwork is Shown {
  fn text(self) -> LogLine {
    "{@color} is marked as exact, but the artwork doesn't have it"
  }
}

// `smallest_sketch` only changes the speed. Tests lower it, so that a few pixels get sketches.
pub fn Design.new(take job: Job, bands: [Band], smallest_sketch: Size = 800) -> Design {
  claim if succeeds { result.job == old job }

  palette = Palette.of(bands)
  var wanted = targets_of(palette, bands)
  total_weight = wanted.sum(target => target.weight)

  var exact_weights = List<Size>()
  for exact in job.exact {
    position = palette.find(exact.color) else fail NotInArtwork { color: exact.color }
    exact_weights.push(replace(edit wanted[position].weight, 0))
  }

  ladder = Ladder.new(wanted, job.shirts.size, smallest_sketch)
  Design { job, palette, ladder, exact_weights, total_weight }
}

// A tiny sketch pays where most drafts are quick to mix and far from the best. Elsewhere it only
// slows a contest down.
pub fn Design.with_tiny_sketch(self) -> Design {
  Design { ..self, ladder: @ladder.with_tiny_sketch() }
}

fn targets_of(palette: Palette, bands: [Band]) -> List<Target> {
  (weights, colors) = (palette.weights(bands), palette.colors())
  parallel.filled_by(palette.size(), i => Target { lab: colors[i].lab(), weight: weights[i] })
}

pub fn Design.mismatch(self, draft: Draft, detail: Detail) -> Mismatch {
  @bound(draft, detail, @ladder.exact_level())
}

// `is_needed` is true for each screen without which some color would be sure to print worse, and
// none better, leaving the exact colors aside.
pub data Assessment { mismatch: Mismatch, is_needed: List<Bool> }

pub fn Design.assess(self, draft: Draft, detail: Detail) -> Assessment {
  recipes = Recipes.new(draft.screen_count(), draft.has_base, detail)
  found = @matches(draft, detail, @ladder.exact_level())
  var is_needed = List.filled(draft.screen_count(), false), previous: u32 = 0
  found.each_sole_winner(recipe => {
    if replace(edit previous, recipe) == recipe { return true }
    recipes.each_layer(recipe, (screen, _) => { is_needed[screen] = true })
    is_needed.has(false)
  })

  Assessment { mismatch: found.total_distance() + @exact_mismatch(draft), is_needed }
}

// Returns a number that the draft's mismatch isn't below, from one level of the ladder.
pub fn Design.bound(self, draft: Draft, detail: Detail, level: Size) -> Mismatch {
  found = @matches(draft, detail, level)
  found.total_distance() - @ladder.slack(level) + @exact_mismatch(draft)
}

// Returns the recipe for each color of the palette.
pub fn Design.nearest_recipes(self, draft: Draft, detail: Detail) -> List<u32> {
  @matches(draft, detail, @ladder.exact_level()).winners(@palette.size())
}

// What a mismatch is added up over: every pixel's alpha, on every shirt.
pub fn Design.weight(self) -> i128 { i128(@total_weight) * @job.shirts.size }

// Returns the root mean square of the color differences that a mismatch adds up, in ΔE.
pub fn Design.delta_e(self, mismatch: Mismatch) -> F64 { @delta_e_over(@job.shirts.size, mismatch) }

// The same, for a mismatch that's added up over this many shirts.
pub fn Design.delta_e_over(self, shirts: Size, mismatch: Mismatch) -> F64 {
  if @total_weight == 0 { return 0.0 }
  mean = F64(mismatch) / F64(@total_weight) / F64(shirts)
  mean.sqrt() / F64(color.units_per_delta_e)
}

pub fn Design.survey(self, draft: Draft, detail: Detail) -> Survey {
  from self

  mixer = Mixer.new(@job, draft.inks, Recipes.new(draft.screen_count(), draft.has_base, detail))
  if not draft.has_base { return Survey.new(@ladder, mixer, mixer) }

  above = Recipes.new(draft.screen_count() - 1, false, detail)
  Survey.new(@ladder, mixer, Mixer.on_solid_base(@job, draft.inks, above))
}

fn Design.matches(self, draft: Draft, detail: Detail, level: Size) -> Matches {
  var survey = @survey(draft, detail)
  survey.find(level)
}

// The part of a draft's mismatch that comes from the exact colors.
pub fn Design.exact_mismatch(self, draft: Draft) -> Mismatch {
  var total: Mismatch = 0
  for i, exact in @job.exact {
    total += i128(@exact_weights[i]) * @exact_distance(draft, exact)
  }

  total
}

fn Design.exact_distance(self, draft: Draft, exact: Exact) -> Int {
  @job.shirts.sum(shirt => {
    var printed = shirt.color
    for screen, ink in draft.inks {
      printed = press.print(printed, @job.inks[ink], draft.exact_coverage(screen, exact.ink))
    }

    color.distance(exact.color.lab(), printed.lab())
  })
}
