// Chooses the inks and their order. It adds one screen at a time, and after each it changes inks
// and reorders screens until no single change helps. While the plans are small, it
// also tries them all.
import parallel
import ./contest { Choice }
import ./cost { Gain }
import ./design { Design }
import ./job { Job }
import ./judge { Judge, most_tints_to_try_all }
import ./moves { fits, keeps_base_rule }
import ./press { Plan }
import ./recipes { Detail }

// `fewer` has the best choices with fewer screens, smallest first. `with_one_more` is the same as
// `best` if another screen isn't worth it, and none if a run with that screen would be refused.
pub data Findings { fewer: List<Choice>, best: Choice, with_one_more: Choice? }

pub type Refusal = too_few_screens(needed: Int) | too_many_recipes

Refusal is Shown {
  fn text(self) -> LogLine {
    match self {
      :too_few_screens(needed) => "the inks of the exact colors need {needed} screens"
      :too_many_recipes => "there are too many mixtures to compare: lower --tints or --overprints"
    }
  }
}

pub fn search(design: Design, screens: Size, detail: Detail, least_gain: Gain) -> Findings {
  // The plan has no more screens than there are, and has the ink of each exact color.
  claim if succeeds { fits(result.best.plan, design.job, screens) }
  claim if succeeds and result.with_one_more is some(quoted) {
    fits(quoted.plan, design.job, screens + 1) and quoted.mismatch <= result.best.mismatch
  }

  // In the plan, the table and the quote, the base's white is the base if it's printed first.
  claim if succeeds {
    keeps_base_rule(result.best.plan, design.job)
      and every choice in result.fewer { keeps_base_rule(choice.plan, design.job) }
  }

  claim if succeeds and result.with_one_more is some(quoted) {
    keeps_base_rule(quoted.plan, design.job)
  }

  // One more screen gives the same plan, or a better one.
  claim if succeeds and result.with_one_more is some(quoted) {
    quoted == result.best or cost.is_better(design, least_gain, quoted, result.best)
  }

  // It's only refused for these two reasons.
  claim succeeds
    == (screens >= fewest_screens(design.job)
      and not has_too_many_recipes(design.job, screens, detail))

  // There's a quote unless a run with one more screen would be refused.
  claim if succeeds {
    (result.with_one_more is none) == has_too_many_recipes(design.job, screens + 1, detail)
  }

  // The plan and the quote are two steps of one sequence, which doesn't depend on `screens`.
  claim if succeeds {
    result.best == best_with(design, detail, least_gain, screens)
  }

  claim if succeeds and result.with_one_more is some(quoted) {
    quoted == best_with(design, detail, least_gain, screens + 1)
  }

  job = design.job
  needed = fewest_screens(job)
  if screens < needed { fail Refusal.too_few_screens(needed) }

  if has_too_many_recipes(job, screens, detail) { fail Refusal.too_many_recipes }

  lead = Search { judge: Judge { design, detail, least_gain } }
  var progress = lead.start(moves.smallest(job, none), lead.coarse_plan(needed))
  var fewer = List<Choice>()
  last = max(needed, min(screens, stocked(job)))
  for allowed in needed..last {
    // Each pass allows one more screen, and no plan ever has more than are allowed so far.
    invariant progress.is_within(job, allowed)
    invariant lead.after(allowed) == progress

    earlier = copy progress.best
    progress = lead.add_screen(progress, allowed + 1, lead.coarse_plan(allowed + 1))
    if progress.best != earlier { fewer.push(earlier) }
  }

  best = copy progress.best
  if has_too_many_recipes(job, screens + 1, detail) {
    return Findings { fewer, best, with_one_more: none }
  }

  if last >= stocked(job) { return Findings { fewer, best, with_one_more: best } }
  quoted = lead.add_screen(progress, last + 1, lead.coarse_plan(last + 1)).best
  Findings { fewer, best, with_one_more: quoted }
}

// A run with one more screen isn't refused, and gives the plan and the mismatch that were quoted.
pub proof fn quote_is_kept(design: Design, screens: Size, detail: Detail, least_gain: Gain) {
  require screens < 1 << 31
  require search(design, screens, detail, least_gain) returns found
    and found.with_one_more is not none
  claim not (search(design, screens + 1, detail, least_gain) fails _)
  claim if search(design, screens + 1, detail, least_gain) returns larger {
    search(design, screens, detail, least_gain).with_one_more == larger.best
  }
}

spec fn best_with(design: Design, detail: Detail, least_gain: Gain, screens: Int) -> Choice? {
  opaque

  Search { judge: Judge { design, detail, least_gain } }.after(
    min(screens, stocked(design.job))
  )?.best
}

// The search's progress once it has been allowed this many screens.
spec fn Search.after(self, allowed: Int) -> Progress? {
  decreases max(allowed, 0)

  if allowed <= max(fewest_screens(@judge.design.job), 0) { return @first_step() }
  progress = try @after(allowed - 1)
  if allowed > 1 << 56 or not progress.is_within(@judge.design.job, allowed - 1) { return none }
  @next_step(progress, allowed)
}

// To a proof, these two are none if the step never returns.
fn Search.first_step(self) -> Progress? {
  @start(moves.smallest(@judge.design.job, none), @coarse_plan(fewest_screens(@judge.design.job)))
}

fn Search.next_step(self, progress: Progress, allowed: Int) -> Progress? {
  proved require progress.is_within(@judge.design.job, allowed - 1)
  proved require allowed > fewest_screens(@judge.design.job)

  @add_screen(progress, allowed, @coarse_plan(allowed))
}

fn fewest_screens(job: Job) -> Int { moves.smallest(job, none).screen_count() }

// The most screens that a plan could use.
fn stocked(job: Job) -> Int { job.inks.size + Int(job.base is not none) }

fn has_too_many_recipes(job: Job, screens: Int, detail: Detail) -> Bool {
  recipes.count(min(screens, stocked(job)), job.base is not none, detail) is none
}

// Leads the search from screen to screen.
data Search { judge: Judge }

// A base seldom pays until there are inks to put on it, and then it changes which inks are best. So
// a plan with a base and one without grow side by side. The one without may come to have the base's
// white first, which finds plans that the other misses. `finish` deals with that.
data Progress { without_base: Plan, with_base: Plan?, best: Choice }

spec fn Progress.is_within(self, job: Job, allowed: Int) -> Bool {
  fits(@without_base, job, allowed)
    and fits(@best.plan, job, allowed)
    and keeps_base_rule(@best.plan, job)
    and if @with_base is some(plan) { fits(plan, job, allowed) } else { true }
}

// Trying every plan can give a best one that's neither of those two. It grows beside them, for as
// long as it stays the best and uses all the screens.
fn Progress.third_plan(self, allowed: Int) -> Plan? {
  plan = @best.plan
  if plan.screen_count() == allowed and plan.inks != @without_base.inks and plan != @with_base {
    plan
  } else {
    none
  }
}

// Here and in `add_screen`, the best plan is to be no worse than the `rival`.
fn Search.start(self, smallest: Plan, rival: Plan?) -> Progress {
  proved require fits(smallest, @judge.design.job, smallest.inks.size)
  proved require if rival is some(plan) { fits(plan, @judge.design.job, smallest.inks.size) }
  claim result.is_within(@judge.design.job, smallest.inks.size)

  without_base = @judge.tuner().improve(smallest)
  with_base = @start_on_base(smallest.screen_count())
  ahead = @judge.try_rival(@judge.best_of(without_base, with_base), rival)
  Progress { without_base, with_base, best: @judge.try_all(ahead, smallest.screen_count()) }
}

fn Search.start_on_base(self, allowed: Int) -> Plan? {
  claim if result is some(started) { fits(started, @judge.design.job, allowed) }

  plan = moves.smallest(@judge.design.job, try @judge.design.job.base)
  if plan.screen_count() <= allowed { @judge.tuner().improve(plan) } else { none }
}

fn Search.grow_on_base(self, with_base: Plan?, allowed: Int) -> Plan? {
  proved require if with_base is some(plan) { fits(plan, @judge.design.job, allowed - 1) }
  claim if result is some(grown) { fits(grown, @judge.design.job, allowed) }

  if with_base is some(smaller) { @judge.tuner().grow(smaller) } else { @start_on_base(allowed) }
}

// `allowed` is the number of screens with the new one.
fn Search.add_screen(self, take progress: Progress, allowed: Int, rival: Plan?) -> Progress {
  proved require progress.is_within(@judge.design.job, allowed - 1)
  proved require if rival is some(plan) { fits(plan, @judge.design.job, allowed) }
  claim result.is_within(@judge.design.job, allowed)
  claim result.best.mismatch <= (old progress).best.mismatch
  claim result.best == (old progress).best or @judge.is_better(result.best, (old progress).best)

  if progress.best.mismatch == 0 { return progress }

  (with_base, without_base) = parallel.both_complete(
    () => @grow_on_base(progress.with_base, allowed),
    () => @judge.tuner().grow(progress.without_base),
  )

  var ahead = @judge.better_of(progress.best, @judge.best_of(without_base, with_base))
  if not @judge.can_try_all(allowed) and progress.third_plan(allowed - 1) is some(plan) {
    ahead = @judge.better_of(ahead, @judge.finish(@judge.tuner().grow(plan)))
  }

  ahead = @judge.try_all(@judge.try_rival(ahead, rival), allowed)
  Progress { without_base, with_base, best: @judge.challenge(progress.best, ahead) }
}

// If it's only the tints that are too many to try every plan, this returns the one that a run with
// few enough would give.
fn Search.coarse_plan(self, screens: Int) -> Plan? {
  proved require screens >= fewest_screens(@judge.design.job)
  claim if result is some(plan) { fits(plan, @judge.design.job, screens) }

  coarse = Search {
    judge: Judge { ..@judge, detail: Detail { ..@judge.detail, tints: most_tints_to_try_all } },
  }

  if @judge.can_try_all(screens) or not coarse.judge.can_try_all(screens) { return none }

  var progress = coarse.start(moves.smallest(@judge.design.job, none), none)
  for allowed in fewest_screens(@judge.design.job)..screens {
    progress = coarse.add_screen(progress, allowed + 1, none)
  }

  progress.best.plan
}
