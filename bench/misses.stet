// Checks that the search misses no small plan, by measuring them all for flat designs. Each has
// four colors, and is printed on one of the example's shirts with all its inks and the default
// options. Its last run took 19 minutes on four cores.
//
//     stet build bench/misses.stet -o tmp/misses && tmp/misses
import parallel
import random
import /src/color { Rgb }
import /src/cost
import /src/design { Design }
import /src/job { Job }
import /src/picture { Band }
import /src/press { Plan }
import /src/recipes { Detail }
import /src/search

const example: [u8] = embed "../example/job.json"
const detail = Detail { tints: 20, overprints: 3 }
const designs = 900

// The ΔE of the search's plan, and of the best one.
data Outcome { name: Text, found: F64, least: F64 }

// Every plan that adds up to `more` inks at the end of this one.
fn every_plan(start: Plan, ink_count: Int, more: Int) -> List<Plan> {
  var plans: List<Plan> = [start]
  if more == 0 { return plans }
  for ink in 0..ink_count {
    if start.inks[Int(start.has_base)..].has(Size(ink)) { continue }
    var larger = copy start
    larger.inks.push(ink)
    plans.append(every_plan(larger, ink_count, more - 1))
  }

  plans
}

fn try_design(stock: Job, screens: Size, seed: Int) -> Outcome {
  var rng = random.new(seed), samples = List<u8>()
  shirt = stock.shirts[seed % stock.shirts.size]
  var name = copy shirt.name
  for _ in 0..4 {
    (paint, area) = (Rgb.unpack(u32(rng.below(1 << 24))), 1 + rng.below(8))
    for _ in 0..area { samples.extend([paint.red, paint.green, paint.blue, 255]) }
    name.add(", {area} of {paint}")
  }

  design = Design.new(Job { ..stock, shirts: [shirt], exact: [] }, [Band.of(samples)])
  base = stock.base else panic("the example has a base")
  plans = every_plan(Plan { inks: [], has_base: false }, stock.inks.size, screens)
      .filter(plan => plan.inks.first() != base)
    + every_plan(Plan { inks: [base], has_base: true }, stock.inks.size, screens - 1)
  least =
    plans.map(plan => design.mismatch(plan.draft(), detail)).min() else panic("there are plans")
  found = search.search(design, screens, detail, cost.any_gain).best.mismatch
  Outcome { name, found: design.delta_e(found), least: design.delta_e(least) }
}

fn print_worst(misses: [Outcome], measure: Str, loss: fn(Outcome) -> F64) {
  worst = misses.max_by(loss) else return
  Console.print(
    "  worst by {measure}: {worst.found.to_fixed(2)} for {worst.least.to_fixed(2)}, on {worst.name}"
  )
}

fn main() {
  stock = job.parse(example)
  for screens in 2..=3 {
    outcomes = parallel.filled_by(designs, seed => try_design(stock, screens, seed))
    misses = outcomes.filter(own => own.found > own.least)
    large = misses.count(own => own.found > own.least + 2.0)
    Console.print("{screens} screens: missed {misses.size} of {designs}, {large} by over 2 ΔE")
    print_worst(misses, "ΔE", own => own.found - own.least)
    print_worst(misses, "ratio", own => own.found / own.least)
  }
}
