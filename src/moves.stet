// The drafts that a search starts from, and the small changes that it tries. None of them loses an
// exact color's ink, or uses an ink twice above the base.
import ./job { InkId, Job }
import ./press { Draft, Plan }

fn prints_exact_inks(draft: Draft, job: Job) -> Bool {
  job.exact.all(exact => draft.inks.has(exact.ink))
}

pub spec fn fits(plan: Plan, job: Job, screens: Int) -> Bool {
  plan.inks.size <= screens and every exact in job.exact { plan.inks.has(exact.ink) }
}

pub spec fn draft_fits(draft: Draft, job: Job, screens: Int) -> Bool {
  fits(draft.as_printed(job), job, screens)
}

// The plan has a base just if the base's white is printed first.
pub spec fn keeps_base_rule(plan: Plan, job: Job) -> Bool {
  plan.has_base == (job.base is some(white) and plan.inks.first() == white)
}

// Returns the smallest draft on this base that has the inks of the exact colors.
pub fn smallest(job: Job, base: InkId?) -> Draft {
  claim draft_fits(result, job, result.inks.size)

  var inks: List<InkId> = if base is some(ink) { [ink] } else { [] }
  for exact in job.exact { inks.push_unique(exact.ink) }
  Draft { inks, has_base: base is not none }
}

// The base's ink counts as unused, since it can go on a second screen for highlights.
fn unused_inks(draft: Draft, job: Job) -> List<InkId> {
  above_base = draft.inks[Int(draft.has_base)..]
  List<InkId>.filled_by(job.inks.size, id => id).filter(id => not above_base.has(id))
}

fn with_screen(draft: Draft, screen: Int, ink: InkId) -> Draft {
  var inks = copy draft.inks
  inks.insert(screen, ink)
  Draft { ..draft, inks }
}

pub fn without_screen(draft: Draft, screen: Int) -> Draft {
  var inks = copy draft.inks
  _ = inks.remove(screen)
  Draft { inks, has_base: draft.has_base and screen != 0 }
}

// Each unused ink, at each place in the order.
pub fn additions(draft: Draft, job: Job) -> List<Draft> {
  claim if draft_fits(draft, job, draft.inks.size) {
    every larger in result { draft_fits(larger, job, draft.inks.size + 1) }
  }

  var drafts = List<Draft>()
  for ink in unused_inks(draft, job) {
    for screen in reverse Int(draft.has_base)..=draft.screen_count() {
      drafts.push(with_screen(draft, screen, ink))
    }
  }

  drafts
}

// One screen with each other ink on it, and at each other place in the order. The base stays.
pub fn changes(draft: Draft, screen: Int, job: Job) -> List<Draft> {
  claim every changed in result { draft_fits(changed, job, draft.inks.size) }

  var drafts = List<Draft>()
  if draft.is_base(screen) { return drafts }

  rest = without_screen(draft, screen)
  for ink in unused_inks(draft, job) { drafts.push(with_screen(rest, screen, ink)) }
  for place in Int(draft.has_base)..draft.screen_count() {
    if place != screen { drafts.push(with_screen(rest, place, draft.inks[screen])) }
  }

  drafts.filter(changed => prints_exact_inks(changed, job))
}

// Each later screen, moved to the front of a draft with no base.
pub fn with_each_first(draft: Draft, job: Job) -> List<Draft> {
  claim every moved in result { draft_fits(moved, job, draft.inks.size) }

  var drafts = List<Draft>()
  for screen in 1..draft.screen_count() {
    drafts.push(with_screen(without_screen(draft, screen), 0, draft.inks[screen]))
  }

  drafts.filter(moved => prints_exact_inks(moved, job))
}

// The draft without each of its screens in turn.
pub fn removals(draft: Draft, job: Job) -> List<Draft> {
  claim every smaller in result { draft_fits(smaller, job, draft.inks.size - 1) }

  drafts = List.filled_by(draft.screen_count(), screen => without_screen(draft, screen))
  drafts.filter(smaller => prints_exact_inks(smaller, job))
}

// The same for a plan. Taking out its first screen can make the next one the base.
pub fn smaller_plans(plan: Plan, job: Job) -> List<Plan> {
  claim every smaller in result {
    fits(smaller, job, plan.inks.size - 1) and keeps_base_rule(smaller, job)
  }

  removals(plan.draft(), job).map(smaller => smaller.as_printed(job))
}

// Every plan with just this many screens, in every order, with those on the base first. The plans
// of a family only differ in their last ink, and no family is empty.
pub fn families(job: Job, screens: Size) -> List<List<Plan>> {
  require screens >= 1
  claim every family in result {
    every plan in family { fits(plan, job, screens) and keeps_base_rule(plan, job) }
  }

  bare = Draft { inks: [], has_base: false }
  var all: List<List<Draft>> = [with_each_last(bare, job)]
  if job.base is some(ink) { all.insert(0, [Draft { inks: [ink], has_base: true }]) }
  for size in 1..screens {
    invariant every family in all {
      every draft in family { draft.inks.size == size }
    }

    all = all.flatten().map(draft => with_each_last(draft, job))
  }

  all.map(family => plans_among(family, job)).filter(family => not family.is_empty())
}

fn plans_among(drafts: [Draft], job: Job) -> List<Plan> {
  drafts
    .filter(draft => prints_exact_inks(draft, job) and draft.is_printable(job))
    .map(draft => draft.as_printed(job))
}

fn with_each_last(draft: Draft, job: Job) -> List<Draft> {
  claim every larger in result { larger.inks.size == draft.inks.size + 1 }

  unused_inks(draft, job).map(ink => Draft { ..draft, inks: draft.inks + [ink] })
}
