// The plans that a search starts from, and the small changes that it tries. None of them loses an
// exact color's ink, or uses an ink twice above the base.
import ./job { InkId, Job }
import ./press { Plan }

fn prints_exact_inks(plan: Plan, job: Job) -> Bool {
  job.exact.all(exact => plan.inks.has(exact.ink))
}

pub spec fn fits(plan: Plan, job: Job, screens: Int) -> Bool {
  plan.inks.size <= screens and every exact in job.exact { plan.inks.has(exact.ink) }
}

// The plan has a base just if the base's white is printed first.
pub spec fn keeps_base_rule(plan: Plan, job: Job) -> Bool {
  plan.has_base == (job.base is some(white) and plan.inks.first() == white)
}

// Returns the smallest plan on this base that has the inks of the exact colors.
pub fn smallest(job: Job, base: InkId?) -> Plan {
  claim fits(result, job, result.inks.size)

  var inks: List<InkId> = if base is some(ink) { [ink] } else { [] }
  for exact in job.exact { inks.push_unique(exact.ink) }
  Plan { inks, has_base: base is not none }
}

// The base's ink counts as unused, since it can go on a second screen for highlights.
fn unused_inks(plan: Plan, job: Job) -> List<InkId> {
  above_base = plan.inks[Int(plan.has_base)..]
  List<InkId>.filled_by(job.inks.size, id => id).filter(id => not above_base.has(id))
}

fn with_screen(plan: Plan, screen: Int, ink: InkId) -> Plan {
  var inks = copy plan.inks
  inks.insert(screen, ink)
  Plan { ..plan, inks }
}

pub fn without_screen(plan: Plan, screen: Int) -> Plan {
  var inks = copy plan.inks
  _ = inks.remove(screen)
  Plan { inks, has_base: plan.has_base and screen != 0 }
}

// Each unused ink, at each place in the order.
pub fn additions(plan: Plan, job: Job) -> List<Plan> {
  claim if fits(plan, job, plan.inks.size) {
    every larger in result { fits(larger, job, plan.inks.size + 1) }
  }

  var plans = List<Plan>()
  for ink in unused_inks(plan, job) {
    for screen in reverse Int(plan.has_base)..=plan.screen_count() {
      plans.push(with_screen(plan, screen, ink))
    }
  }

  plans
}

// One screen with each other ink on it, and at each other place in the order. The base stays.
pub fn changes(plan: Plan, screen: Int, job: Job) -> List<Plan> {
  claim every changed in result { fits(changed, job, plan.inks.size) }

  var plans = List<Plan>()
  if plan.is_base(screen) { return plans }

  rest = without_screen(plan, screen)
  for ink in unused_inks(plan, job) { plans.push(with_screen(rest, screen, ink)) }
  for place in Int(plan.has_base)..plan.screen_count() {
    if place != screen { plans.push(with_screen(rest, place, plan.inks[screen])) }
  }

  plans.filter(changed => prints_exact_inks(changed, job))
}

// Each later screen, moved to the front of a plan with no base.
pub fn with_each_first(plan: Plan, job: Job) -> List<Plan> {
  claim every moved in result { fits(moved, job, plan.inks.size) }

  var plans = List<Plan>()
  for screen in 1..plan.screen_count() {
    plans.push(with_screen(without_screen(plan, screen), 0, plan.inks[screen]))
  }

  plans.filter(moved => prints_exact_inks(moved, job))
}

// The plan without each of its screens in turn.
pub fn removals(plan: Plan, job: Job) -> List<Plan> {
  claim every smaller in result { fits(smaller, job, plan.inks.size - 1) }

  plans = List.filled_by(plan.screen_count(), screen => without_screen(plan, screen))
  plans.filter(smaller => prints_exact_inks(smaller, job))
}

// The same, as they'd be printed. Taking out the first screen can make the next one the base.
pub fn printed_removals(plan: Plan, job: Job) -> List<Plan> {
  claim every smaller in result {
    fits(smaller, job, plan.inks.size - 1) and keeps_base_rule(smaller, job)
  }

  removals(plan, job).map(smaller => smaller.as_printed(job))
}

// Every plan that can be printed with just this many screens, in every order, with those on the
// base first. The plans of a family only differ in their last ink, and no family is empty.
pub fn families(job: Job, screens: Size) -> List<List<Plan>> {
  require screens >= 1
  claim every family in result {
    every plan in family { fits(plan, job, screens) and keeps_base_rule(plan, job) }
  }

  bare = Plan { inks: [], has_base: false }
  var all: List<List<Plan>> = [with_each_last(bare, job)]
  if job.base is some(ink) { all.insert(0, [Plan { inks: [ink], has_base: true }]) }
  for size in 1..screens {
    invariant every family in all {
      every plan in family { plan.inks.size == size }
    }

    all = all.flatten().map(plan => with_each_last(plan, job))
  }

  all
    .map(
      family => family.filter(plan => prints_exact_inks(plan, job) and plan == plan.as_printed(job))
    )
    .filter(family => not family.is_empty())
}

fn with_each_last(plan: Plan, job: Job) -> List<Plan> {
  claim every larger in result { larger.inks.size == plan.inks.size + 1 }

  unused_inks(plan, job).map(ink => Plan { ..plan, inks: plan.inks + [ink] })
}
