import ./cost { any_gain }
import ./dots { Dots, any_dots }
import ./picture { Pixel }
import ./plain
import ./plain_search
import ./studio { black, cyan, job_on, pixel, red, white, yellow }
import ./tuner { Tuner }

const coarse = Detail { tints: 2, overprints: 2 }

type Screens = Int where 2 <= it <= 4

fn find(shirt: u32, artwork: [u32], screens: Size, exact: [(u32, Size)] = []) -> Findings {
  search(
    studio.design(job_on([shirt], exact), artwork.map(bits => pixel(bits))),
    screens,
    coarse,
    any_gain,
  )
}

fn Findings.quoted(self) -> Choice { @with_one_more else panic("one more screen is quoted") }

test "two inks and their overprint print three colors, and a third screen buys nothing" {
  found = find(0xffffff, [0xffff00, 0x00ffff, 0x00ff00], each(2, 3, 1 << 56))
  expect found.best.plan.inks.sorted() == [yellow, cyan] and found.best.mismatch == 0
  expect found.with_one_more == found.best
}

test "a dark shirt gets a base, which takes one of the screens" {
  found = find(0x000000, [0xffff00, 0x00ffff], 2)
  expect found.best.plan.has_base and found.best.plan.inks.size == 2 and found.best.mismatch > 0
  expect found.quoted().plan.inks.sorted() == [white, yellow, cyan]
  expect found.quoted().mismatch == 0
}

test "artwork in the shirt's own color needs no screens" {
  expect find(0x000000, [0x000000], 3).best.plan.inks.is_empty()
}

test "an exact color's ink takes a screen that another ink would use better" {
  found = find(0xffffff, [0x000000, 0x000000, 0xfefefe], 1, [(0xfefefe, cyan)])
  expect found.best.plan.inks == [cyan]
  expect found.quoted().plan.inks.has(black)
}

test "the base can be the screen of an exact white" {
  found = find(0x000000, [0xffffff, 0xff0000], 2, [(0xff0000, red), (0xffffff, white)])
  expect found.best == Choice { plan: Plan { inks: [white, red], has_base: true }, mismatch: 0 }
}

test "more exact inks than screens are refused, and so are too many recipes" {
  expect find(0, [1, 2], 1, [(1, red), (2, cyan)]) fails Refusal.too_few_screens(2)
  design = studio.design(job_on([0]), [pixel(1)])
  expect search(
    design,
    4,
    Detail { tints: 255, overprints: 3 },
    any_gain,
  ) fails Refusal.too_many_recipes
}

test "the largest plan that's quoted can be asked for, and then no larger one is quoted" {
  (design, finest) = (studio.design(job_on([0]), [pixel(0)]), Detail { tints: 255, overprints: 3 })
  largest = search(design, 3, finest, any_gain)
  expect search(design, 2, finest, any_gain).with_one_more == largest.best
    and largest.with_one_more is none
}

test "a plan fits, has its exact inks, and delivers what was quoted" (
  seed: Int,
  screens: Screens,
  least_gain: Gain,
) {
  (given, pixels) = studio.random_job(seed)
  design = studio.design(given, pixels)
  found = search(design, screens, coarse, least_gain)
  expect found.best.plan.inks.size <= screens
  expect given.exact.all(exact => found.best.plan.inks.has(exact.ink))
  expect found.quoted().mismatch <= found.best.mismatch
  expect found.with_one_more == search(design, screens + 1, coarse, least_gain).best
}

// A job whose artwork has a large area of one color, beside which the others may hardly matter.
fn lopsided_job(seed: Int, area: u8) -> (Job, List<Pixel>) {
  (given, pixels) = studio.random_job(seed, max_inks: 6, colors: 6)
  (given, pixels + List.filled(area, pixels[0]))
}

test "each screen lowers ΔE by more than the least gain, or has an exact color's ink" (
  seed: Int,
  area: u8,
  screens: Screens,
  least_gain: Gain,
) {
  (given, pixels) = lopsided_job(seed, area)
  design = studio.design(given, pixels)
  plan = search(design, screens, coarse, least_gain).best.plan
  own = design.delta_e(plain.mismatch(given, pixels, plan.draft(), coarse))
  for screen in 0..plan.screen_count() {
    rest = plain.plan_of(given, moves.without_screen(plan.draft(), screen).inks)
    if given.exact.all(exact => rest.inks.has(exact.ink)) {
      expect design.delta_e(plain.mismatch(given, pixels, rest.draft(), coarse)) - own
        > F64(least_gain.delta_e)
    }
  }
}

test "more screens never cost more, and the table only has plans that some number of them gives" (
  seed: Int,
  area: u8,
  least_gain: Gain,
) {
  (given, pixels) = lopsided_job(seed, area)
  design = studio.design(given, pixels)
  var so_far = List<Choice>(), least = F64.infinity()
  for screens in fewest_screens(given)..=5 {
    Findings { fewer, best, .. } = search(design, screens, coarse, least_gain)
    expect best.mismatch == plain.mismatch(given, pixels, best.plan.draft(), coarse)
    own = design.delta_e(best.mismatch) + F64(least_gain.delta_e * best.plan.screen_count())
    expect own <= least
    least = own
    so_far.push_unique(best)
    expect fewer + [best] == so_far
  }
}

test "a screen that gains exactly the least gain is left out" {
  design = studio.design(job_on([0x000000]), [pixel(0xffffff)])
  expect search(design, 1, coarse, Gain { delta_e: 99.99 }).best.plan.inks == [white]
  expect search(design, 1, coarse, Gain { delta_e: 100 }).best.plan.inks.is_empty()
}

test "it makes the plain search's choices" (seed: Int, screens: Screens, least_gain: Gain) {
  (given, pixels) = studio.random_job(seed, max_inks: 6)
  expect search(studio.design(given, pixels, each(1, 800)), screens, coarse, least_gain)
    == plain_search.search(given, pixels, screens, coarse, least_gain)
}

test "a color that only the faintest tint can match gets its screen" {
  (design, fine) =
    (studio.design(job_on([0xffffff]), [pixel(0xf2f2f2)]), Detail { tints: 20, overprints: 1 })
  expect search(design, 1, fine, any_gain).best
    == Choice { plan: Plan { inks: [black], has_base: false }, mismatch: 0 }
}

test "a large plan is reported with all of its tints, and not by its estimate" {
  (given, pixels) =
    (job_on([0x303030, 0xffffff]), List.filled_by(50, i => pixel(u32(i * 0x04_fb35))))
  (design, fine) = (studio.design(given, pixels), Detail { tints: 12, overprints: 3 })
  best = search(design, 4, fine, any_gain).best
  expect best.mismatch == design.mismatch(best.plan.draft(), fine)
  expect best.mismatch
    != design.mismatch(best.plan.draft(), Tuner(design, fine).rough_detail(best.plan.draft()))
}

// Every plan that adds up to `more` inks at the end of this one.
fn every_plan(start: Plan, ink_count: Int, more: Int) -> List<Plan> {
  var plans: List<Plan> = [start]
  if more == 0 { return plans }
  for ink in 0..ink_count {
    if start.inks[Int(start.has_base)..].has(ink) { continue }
    plans.append(every_plan(Plan { ..start, inks: start.inks + [ink] }, ink_count, more - 1))
  }

  plans
}

// Every plan that has the exact colors' inks and at most this many screens, and in which the base's
// white is the base if it's first.
fn allowed_plans(given: Job, screens: Int) -> List<Plan> {
  var plans = every_plan(Plan { inks: [], has_base: false }, given.inks.size, screens)
  if given.base is some(base) {
    plans.append(every_plan(Plan { inks: [base], has_base: true }, given.inks.size, screens - 1))
  }

  plans.filter(plan => {
    given.exact.all(exact => plan.inks.has(exact.ink)) and plan == plain.plan_of(given, plan.inks)
  })
}

test "with up to 3 screens, no plan is better than the one that's given" {
  set_time_limit(120s)
  seed = each(0..120)
  (given, pixels) = studio.random_job(seed, max_inks: 10, colors: [3, 4, 30][seed % 3])
  design = studio.design(given, pixels, if seed % 2 == 0 { 1 } else { 800 })
  all = allowed_plans(given, 3)
    .map(plan => Choice { plan, mismatch: design.mismatch(plan.draft(), coarse) })
  for least_gain in [any_gain, Gain { delta_e: 0.25 }, Gain { delta_e: 4 }] {
    for screens in max(fewest_screens(given), 1)..=3 {
      best = search(design, screens, coarse, least_gain).best
      expect all.has(best)
      for other in all.filter(choice => choice.plan.screen_count() <= screens) {
        expect not cost.is_better(design, least_gain, other, best)
      }
    }
  }
}

test "nor is one for artwork whose plans are ruled out by a tiny sketch" {
  (given, _) = studio.random_job(each(0..6), max_inks: 8)
  free = Job { ..given, exact: [] }
  design = studio.design(free, List.filled_by(2000, i => pixel(u32(i * 0x01_0d07) & 0x7f_7f7f)))
  expect design.with_tiny_sketch().ladder.exact_level() == 1
  expect search(design, 3, coarse, any_gain).best.mismatch
    == allowed_plans(free, 3).map(plan => design.mismatch(plan.draft(), coarse)).min()
}

fn expect_as_good_as_20_tints(given: Job, pixels: [Pixel], seed: Int, dots: Dots = any_dots) {
  design = studio.design(given, pixels)
  least_gain = [any_gain, Gain { delta_e: 0.25 }, Gain { delta_e: 4 }][seed % 3]
  fine = Detail { tints: 21 + seed % 20, overprints: 2 + seed % 2, dots }

  // A quote is the plan for one more screen, so this goes up to 3.
  for screens in max(fewest_screens(given), 1)..=2 {
    with_20 = search(design, screens, Detail { ..fine, tints: 20 }, least_gain)
    found = search(design, screens, fine, least_gain)
    for (own, plan) in [(found.best, with_20.best.plan), (found.quoted(), with_20.quoted().plan)] {
      rival = Choice { plan, mismatch: design.mismatch(plan.draft(), fine) }
      expect own.mismatch == design.mismatch(own.plan.draft(), fine)
      expect not cost.is_better(design, least_gain, rival, own)
    }
  }
}

test "with finer tints, the plan that 20 tints give is no better than the one that's given" {
  set_time_limit(120s)
  seed = each(0..40)
  (given, pixels) = studio.random_job(seed, max_inks: 8, colors: 3)
  expect_as_good_as_20_tints(given, pixels, seed, Dots { low: seed % 7, high: 100 })
}

// These are among the 4% of such jobs on which the search misses it by itself.
test "nor is it where one change at a time wouldn't find that plan" {
  set_time_limit(120s)
  seed = each(1, 141, 245, 272, 299, 330, 345)
  (given, pixels) = studio.random_job(seed, max_inks: 14, colors: 3)
  expect_as_good_as_20_tints(Job { ..given, shirts: [given.shirts[0]], exact: [] }, pixels, seed)
}

// With 4 screens the search is local, so it can miss. It seldom does with at most 9 inks and 2
// tints.
test "it finds the best of all plans for 297 of 300 small jobs, and is within 3% for the rest" {
  set_time_limit(120s)
  var misses = 0, worst = 0.0
  for seed in 0..300 {
    (given, pixels) = studio.random_job(seed, max_inks: 9)
    (design, screens) = (studio.design(given, pixels), 2 + seed % 3)
    allowed = allowed_plans(given, screens)
    least =
      allowed.map(plan => design.mismatch(plan.draft(), coarse)).min() else panic("some plan fits")
    found = search(design, screens, coarse, any_gain).best.mismatch
    expect found >= least
    misses += Int(found > least)
    worst = max(worst, design.delta_e(found) / design.delta_e(least))
  }

  expect misses <= 3 and worst < 1.03
}

test "it makes the plain search's choices when changes are tried with fewer tints" {
  set_time_limit(120s)
  (given, pixels) = studio.random_job(each(1, 2, 3), colors: 6)
  fine = Detail { tints: 24, overprints: 3 }
  expect search(studio.design(given, pixels, 1), 2, fine, any_gain)
    == plain_search.search(given, pixels, 2, fine, any_gain)
}

test "with any mesh, it makes the plain search's choices" (seed: Int, dots: Dots) {
  (given, pixels) = studio.random_job(seed, colors: 6)
  detail = Detail { tints: 4, overprints: 2, dots }
  expect search(studio.design(given, pixels), 3, detail, any_gain)
    == plain_search.search(given, pixels, 3, detail, any_gain)
}

test "tints that the mesh can't hold neither stop all plans from being tried, nor refuse a run" {
  (given, pixels) = studio.random_job(each(0..40), max_inks: 10, colors: 3)
  design = studio.design(given, pixels)
  halves = Detail { tints: 100, overprints: 2, dots: Dots { low: 50, high: 50 } }
  expect search(design, 4, halves, any_gain) == search(design, 4, coarse, any_gain)
}
