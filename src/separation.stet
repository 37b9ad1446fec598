// Separates the artwork into a coverage mask for each screen of a plan.
import ./design { Design }
import ./dots { Dots }
import ./job { Exact }
import ./numbering { Numbering }
import ./picture { Band, Pixel }
import ./press { Coverage, Plan }
import ./recipes { Detail, Recipes }

// A coverage for each of some pixels.
pub type Mask = List<Coverage>

// The recipes that are used are numbered afresh as *formulas*, so that their tables are small. The
// first formulas are those of the exact colors. `coverages` has each screen's share of each
// formula, `printed_over` has how much of that share lies under later screens, and `formulas` has
// the nearest one for each color of the palette.
pub type Separator {
  pub readonly design: read Design,
  pub readonly plan: read Plan,
  pub readonly dots: Dots,
  formulas: List<u32>,
  coverages: List<List<Coverage>>,
  printed_over: List<List<Coverage>>,
}
  claim @coverages.size == @plan.screen_count() and @printed_over.size == @plan.screen_count()
  claim every screen, column in @coverages {
    every i, exact in @design.job.exact { column.get(i) == @plan.exact_coverage(screen, exact.ink) }
  }
  claim every screen, column in @printed_over {
    every i, exact in @design.job.exact {
      column.get(i) == exact_printed_over(@plan, screen, exact)
    }
  }

pub fn Separator.new(design: Design, plan: Plan, detail: Detail) -> Separator {
  from design, plan
  claim result.plan == plan and result.design.job == design.job and result.dots == detail.dots

  all = Recipes.new(plan.screen_count(), plan.has_base, detail)
  var formulas = design.nearest_recipes(plan.draft(), detail)
  nearest = renumber(edit formulas, all, plan.screen_count(), design.job.exact.size)
  coverages = List.filled_by(plan.screen_count(), screen => {
    design.job.exact.map(exact => plan.exact_coverage(screen, exact.ink)) + nearest[screen]
  })

  printed_over = List.filled_by(plan.screen_count(), screen => {
    design.job.exact.map(exact => exact_printed_over(plan, screen, exact))
      + recipes_printed_over(nearest, screen)
  })

  Separator { design, plan, dots: detail.dots, formulas, coverages, printed_over }
}

// An exact color has to get all of its own ink, even if that's the base's white.
fn exact_printed_over(plan: Plan, screen: Int, exact: Exact) -> Coverage {
  if plan.inks.get(screen) == exact.ink { 0 } else { press.solid }
}

// In any other formula, a screen is printed over by as much as the heaviest later screen covers.
fn recipes_printed_over(coverages: [List<Coverage>], screen: Size) -> List<Coverage> {
  var most = List.filled(coverages[screen].size, u8(0))
  for later in coverages[screen + 1..] {
    for i, coverage in later { most[i] = max(most[i], coverage) }
  }

  most
}

// A plan can have millions of recipes, of which the artwork uses few. This replaces each of
// `recipes` by its formula, numbered from `first` on, and returns each screen's coverage in each of
// those formulas.
fn renumber(edit recipes: [u32], all: Recipes, screens: Size, first: Size) -> List<List<Coverage>> {
  // The bare shirt always counts as used, so that a transparent pixel has a formula to be given.
  var is_used = List.filled(numbering.words_for(all.size), u64(0))
  numbering.mark(edit is_used, 0)
  for recipe in recipes { numbering.mark(edit is_used, recipe) }

  used = Numbering.of(is_used)
  recipes.parallel_chunks(1 << 16, (_, edit part) => {
    for edit own in part {
      own = u32(first + (used.find(own) else panic("it was marked")))
    }
  })

  var coverages = List.filled(screens, List.filled(used.size, u8(0))), next = 0
  used.each(recipe => {
    all.each_layer(recipe, (screen, coverage) => { coverages[screen][next] = coverage })
    next += 1
  })

  coverages
}

// `pixels` are among those that the design was made from.
pub fn Separator.separate(self, pixels: [Pixel]) -> List<Mask> {
  claim result.size == @plan.screen_count()
  claim every screen, mask in result {
    mask.size == pixels.size and every i, pixel in pixels {
      is_faithful(mask[i], pixel, @plan, screen, @design.job.exact, @dots)
    }
  }

  claim every screen, mask in result {
    every i, pixel in pixels { mask[i] == @coverage(screen, pixel) }
  }

  (formulas, alphas) = (pixels.map(pixel => @formula_for(pixel)), pixels.map(pixel => pixel.alpha))
  List.filled_by(@plan.screen_count(), screen => {
    by_formula = @coverages[screen][..]
    mask = faded(formulas.map(formula => by_formula[formula]), alphas)
    if not @plan.is_base(screen) { return printable(mask, @dots) }

    // A base fades again as far as it's printed over, or it would show as a pale rim round soft
    // edges. Where nothing is on it, it's the color that's meant to show.
    printed_over = @printed_over[screen][..]
    kept = List.filled_by(pixels.size, i => 255 - fade(printed_over[formulas[i]], 255 - alphas[i]))
    printable(faded(mask, kept), @dots)
  })
}

// What one screen prints for a pixel, without the choke.
pub spec fn Separator.coverage(self, screen: Int, pixel: Pixel) -> Coverage {
  opaque

  claim @dots.holds(result)

  mixed = @coverages.get(screen)?.get(@formula(pixel)) else 0
  kept = if @plan.is_base(screen) {
    255 - fade(@printed_over_at(screen, pixel), 255 - pixel.alpha)
  } else {
    255
  }

  @dots.nearest(fade(fade(mixed, pixel.alpha), kept))
}

pub proof fn Separator.coverage_is_faithful(self, screen: Int, pixel: Pixel) {
  require 0 <= screen < @plan.screen_count()
  claim is_faithful(@coverage(screen, pixel), pixel, @plan, screen, @design.job.exact, @dots)
}

// How much of a screen's ink is printed over at a pixel, before fading.
pub spec fn Separator.printed_over_at(self, screen: Int, pixel: Pixel) -> Coverage {
  // An exact color's own ink never counts as printed over.
  claim if @design.job.exact.first_where(entry => entry.color == pixel.color) is some(marked)
      and @plan.inks.get(screen) == marked.ink {
    result == 0
  }

  @printed_over.get(screen)?.get(@formula(pixel)) else 0
}

spec fn Separator.formula(self, pixel: Pixel) -> Int {
  if @design.job.exact.find_where(entry => entry.color == pixel.color) is some(i) { return i }
  if pixel.alpha == 0 { return 0 }
  position = @design.palette.position(pixel.color) else return 0
  @formulas.get(position) else 0
}

// A transparent pixel's formula makes no difference, since it's faded to nothing.
inline fn Separator.formula_for(self, pixel: Pixel) -> u32 {
  claim result == @formula(pixel)

  if @design.job.exact.find_where(entry => entry.color == pixel.color) is some(i) { return u32(i) }
  if pixel.alpha == 0 { return 0 }
  @formulas[@design.palette.find(pixel.color) else panic("the palette has each visible color")]
}

simd fn faded(take mask: Mask, alphas: [u8]) -> Mask {
  require mask.size == alphas.size
  claim result.size == alphas.size
  claim every i, alpha in alphas { result[i] == fade((old mask)[i], alpha) }

  var own = mask
  for i in 0..own.size { own[i] = fade(own[i], alphas[i]) }
  own
}

simd fn printable(take mask: Mask, dots: Dots) -> Mask {
  claim result.size == (old mask).size
  claim every i, coverage in old mask { result[i] == dots.nearest(coverage) }
  claim every i, coverage in old mask {
    every limit: Coverage {
      if coverage <= limit { result[i] <= dots.nearest(limit) }
    }
  }

  var own = mask
  for i in 0..own.size { own[i] = dots.nearest(own[i]) }
  own
}

// Returns each screen's mask for one band of the artwork.
pub fn Separator.masks(self, band: Band) -> List<Mask> {
  claim result.size == @plan.screen_count()
  claim every screen, mask in result {
    mask.size == band.size() and every i in 0..band.size() {
      is_faithful(mask[i], band.pixel(i), @plan, screen, @design.job.exact, @dots)
    }
  }

  claim every screen, mask in result {
    every i in 0..band.size() { mask[i] == @coverage(screen, band.pixel(i)) }
  }

  (flats, details) = (@separate(band.flats), @separate(band.details))
  List.filled_by(flats.size, screen => {
    var mask = List.filled(band.size(), u8(0))
    band.lay_out(flats[screen], details[screen], edit mask)
    mask
  })
}

// Whether this is a screen's mask for one band, without the choke.
pub spec fn Separator.is_mask(self, screen: Int, band: Band, mask: [Coverage]) -> Bool {
  mask.size == band.size() and every i, own in mask { own == @coverage(screen, band.pixel(i)) }
}

// Returns `printed_over_at` for each of a band's pixels.
pub fn Separator.printed_over_in(self, screen: Size, band: Band) -> List<Coverage> {
  claim result.size == band.size()
  claim every i, own in result { own == @printed_over_at(screen, band.pixel(i)) }

  by_formula = @printed_over[screen][..]
  var all = List.filled(band.size(), u8(0))
  band.lay_out(
    band.flats.map(pixel => by_formula[@formula_for(pixel)]),
    band.details.map(pixel => by_formula[@formula_for(pixel)]),
    edit all,
  )

  all
}

// What a studio relies on, for one pixel on one screen.
pub spec fn is_faithful(
  coverage: Coverage,
  pixel: Pixel,
  plan: Plan,
  screen: Int,
  exact: [Exact],
  dots: Dots,
) -> Bool {
  if not dots.holds(coverage) { return false }

  // No screen prints more than the alpha does when it's made printable, so a transparent pixel
  // stays bare.
  if coverage > dots.nearest(pixel.alpha) or (pixel.alpha == 0 and coverage > 0) { return false }

  // An exact color gets all of its own ink, and none of any other but the base.
  marked = exact.first_where(entry => entry.color == pixel.color) else return true
  if plan.inks.get(screen) == marked.ink { return coverage == dots.nearest(pixel.alpha) }
  if not (plan.has_base and screen == 0) { return coverage == 0 }

  // The base lies under it: solid if it's opaque, and otherwise the nearest coverage to alpha².
  if pixel.alpha == 255 { return coverage == 255 }
  coverage == dots.nearest(u8((Int(pixel.alpha) * pixel.alpha + 127) / 255))
}

pub inline fn fade(coverage: Coverage, alpha: u8) -> Coverage {
  u8((u16(coverage) * alpha + 127) / 255)
}
