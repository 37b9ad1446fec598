// Chooses the inks and their order. It allows one more screen at a time, has the tuner grow its
// drafts to fill it, and keeps the one that the judge finds best.
import parallel
import ./cost { Choice, Gain }
import ./design { Design }
import ./job { Job }
import ./judge { Judge }
import ./moves { draft_fits, fits, keeps_base_rule }
import ./press { Draft, Plan }
import ./recipes { Detail }

// `fewer` has the best choices with fewer screens, smallest first. `with_one_more` is the same as
// `best` if another screen isn't worth it, and none if a run with that screen would be refused.
pub data Findings { fewer: List<Choice>, best: Choice, with_one_more: Choice? }

pub type Refusal = too_few_screens(needed: Int) | too_many_recipes

Refusal is Shown {
  fn text(self) -> LogLine {
    match self {
      :too_few_screens(needed) => "the inks of the exact colors need {needed} screens"
      :too_many_recipes => "there are too many mixtures to compare: lower --tints or --overprints"
    }
  }
}

pub fn search(design: Design, screens: Size, detail: Detail, least_gain: Gain) -> Findings {
  // The plan has no more screens than there are, and has the ink of each exact color.
  claim if succeeds { fits(result.best.plan, design.job, screens) }
  claim if succeeds and result.with_one_more is some(quoted) {
    fits(quoted.plan, design.job, screens + 1) and quoted.mismatch <= result.best.mismatch
  }

  // In the plan, the table and the quote, the base's white is the base if it's printed first.
  claim if succeeds {
    keeps_base_rule(result.best.plan, design.job)
      and every choice in result.fewer { keeps_base_rule(choice.plan, design.job) }
  }

  claim if succeeds and result.with_one_more is some(quoted) {
    keeps_base_rule(quoted.plan, design.job)
  }

  // One more screen gives the same plan, or a better one.
  claim if succeeds and result.with_one_more is some(quoted) {
    quoted == result.best or cost.is_better(design, least_gain, quoted, result.best)
  }

  // It's only refused for these two reasons.
  claim succeeds
    == (screens >= fewest_screens(design.job)
      and not has_too_many_recipes(design.job, screens, detail))

  // There's a quote unless a run with one more screen would be refused.
  claim if succeeds {
    (result.with_one_more is none) == has_too_many_recipes(design.job, screens + 1, detail)
  }

  // The plan and the quote are two steps of one sequence, which doesn't depend on `screens`.
  claim if succeeds {
    result.best == best_with(design, detail, least_gain, screens)
  }

  claim if succeeds and result.with_one_more is some(quoted) {
    quoted == best_with(design, detail, least_gain, screens + 1)
  }

  job = design.job
  needed = fewest_screens(job)
  if screens < needed { fail Refusal.too_few_screens(needed) }

  if has_too_many_recipes(job, screens, detail) { fail Refusal.too_many_recipes }

  judge = Judge { design, detail, least_gain }
  var progress = Progress.start(judge), fewer = List<Choice>()
  last = max(needed, min(screens, stocked(job)))
  for allowed in needed..last {
    // Each pass allows one more screen, and no plan ever has more than are allowed so far.
    invariant progress.is_within(job, allowed)
    invariant progress_with(judge, allowed) == progress

    earlier = copy progress.own.best
    progress = progress.add_screen(judge, allowed + 1)
    if progress.own.best != earlier { fewer.push(earlier) }
  }

  best = copy progress.own.best
  if has_too_many_recipes(job, screens + 1, detail) {
    return Findings { fewer, best, with_one_more: none }
  }

  if last >= stocked(job) { return Findings { fewer, best, with_one_more: best } }
  Findings { fewer, best, with_one_more: progress.add_screen(judge, last + 1).own.best }
}

// A run with one more screen isn't refused, and gives the plan and the mismatch that were quoted.
pub proof fn quote_is_kept(design: Design, screens: Size, detail: Detail, least_gain: Gain) {
  require screens < 1 << 31
  require search(design, screens, detail, least_gain) returns found
    and found.with_one_more is not none
  claim not (search(design, screens + 1, detail, least_gain) fails _)
  claim if search(design, screens + 1, detail, least_gain) returns larger {
    search(design, screens, detail, least_gain).with_one_more == larger.best
  }
}

spec fn best_with(design: Design, detail: Detail, least_gain: Gain, screens: Int) -> Choice? {
  opaque

  progress_with(Judge { design, detail, least_gain }, min(screens, stocked(design.job)))?.own.best
}

// The search's progress once it has been allowed this many screens.
spec fn progress_with(judge: Judge, allowed: Int) -> Progress? {
  decreases max(allowed, 0)

  if allowed <= max(fewest_screens(judge.design.job), 0) { return first_step(judge) }
  progress = try progress_with(judge, allowed - 1)
  if allowed > 1 << 56 or not progress.is_within(judge.design.job, allowed - 1) { return none }
  next_step(judge, progress, allowed)
}

// To a proof, these two are none if the step never returns.
fn first_step(judge: Judge) -> Progress? { Progress.start(judge) }

fn next_step(judge: Judge, progress: Progress, allowed: Int) -> Progress? {
  proved require progress.is_within(judge.design.job, allowed - 1)

  progress.add_screen(judge, allowed)
}

fn fewest_screens(job: Job) -> Int { moves.smallest(job, none).screen_count() }

// The most screens that a plan could use.
fn stocked(job: Job) -> Int { job.inks.size + Int(job.base is not none) }

fn has_too_many_recipes(job: Job, screens: Int, detail: Detail) -> Bool {
  recipes.count(min(screens, stocked(job)), job.base is not none, detail) is none
}

// Where it's only the tints that are too many to try every plan, a `coarse` search with few enough
// goes along beside the run's `own`, and offers it its best plan at each step.
data Progress { own: Standing, coarse: Standing? }

spec fn Progress.is_within(self, job: Job, allowed: Int) -> Bool {
  @own.is_within(job, allowed)
    and if @coarse is some(standing) { standing.is_within(job, allowed) } else { true }
}

fn Progress.start(judge: Judge) -> Progress {
  claim result.is_within(judge.design.job, fewest_screens(judge.design.job))

  // A search that starts from no screens needs the coarse one from its next step on.
  screens = max(fewest_screens(judge.design.job), 1)
  coarse = judge.coarser(screens).map(coarser => Standing.start(coarser))
  Progress { own: Standing.start(judge, coarse?.best.plan), coarse }
}

// `allowed` is the number of screens with the new one.
fn Progress.add_screen(self, judge: Judge, allowed: Int) -> Progress {
  proved require @is_within(judge.design.job, allowed - 1)
  claim result.is_within(judge.design.job, allowed)
  claim result.own.best.mismatch <= @own.best.mismatch
  claim result.own.best == @own.best or judge.is_better(result.own.best, @own.best)

  coarse: Standing? = if @coarse is some(standing) and judge.coarser(allowed) is some(coarser) {
    standing.add_screen(coarser, allowed)
  } else {
    none
  }

  Progress { own: @own.add_screen(judge, allowed, coarse?.best.plan), coarse }
}

// A base seldom pays until there are inks to put on it, and then it changes which inks are best. So
// a draft with a base and one without grow side by side.
data Standing { without_base: Draft, with_base: Draft?, best: Choice }

spec fn Standing.is_within(self, job: Job, allowed: Int) -> Bool {
  draft_fits(@without_base, job, allowed)
    and fits(@best.plan, job, allowed)
    and keeps_base_rule(@best.plan, job)
    and if @with_base is some(draft) { draft_fits(draft, job, allowed) } else { true }
}

// Here and in `add_screen`, the best plan is to be no worse than one that's `offered`.
fn Standing.start(judge: Judge, offered: Plan? = none) -> Standing {
  proved require if offered is some(plan) {
    fits(plan, judge.design.job, fewest_screens(judge.design.job))
      and keeps_base_rule(plan, judge.design.job)
  }

  claim result.is_within(judge.design.job, fewest_screens(judge.design.job))

  smallest = moves.smallest(judge.design.job, none)
  without_base = judge.tuner().improve(smallest)
  with_base = grow_on_base(judge, none, smallest.screen_count())
  ahead = judge.best_of(without_base, with_base)
  best = judge.try_others(ahead, smallest.screen_count(), offered)
  Standing { without_base, with_base, best }
}

fn Standing.add_screen(self, judge: Judge, allowed: Int, offered: Plan? = none) -> Standing {
  proved require @is_within(judge.design.job, allowed - 1)
  proved require if offered is some(plan) {
    fits(plan, judge.design.job, allowed) and keeps_base_rule(plan, judge.design.job)
  }

  claim result.is_within(judge.design.job, allowed)
  claim result.best.mismatch <= @best.mismatch
  claim result.best == @best or judge.is_better(result.best, @best)

  if @best.mismatch == 0 { return self }

  (with_base, without_base) = parallel.both_complete(
    () => grow_on_base(judge, @with_base, allowed),
    () => judge.tuner().grow(@without_base),
  )

  var ahead = judge.better_of(@best, judge.best_of(without_base, with_base))
  if not judge.can_try_all(allowed) and @third_draft(allowed - 1) is some(draft) {
    ahead = judge.better_of(ahead, judge.plan_for(judge.tuner().grow(draft)))
  }

  ahead = judge.try_others(ahead, allowed, offered)
  Standing { without_base, with_base, best: judge.challenge(@best, ahead) }
}

// Trying every plan can give a best one that's neither of the other two. It grows beside them, for
// as long as it stays the best and uses all the screens.
fn Standing.third_draft(self, allowed: Int) -> Draft? {
  draft = @best.plan.draft()
  if draft.screen_count() == allowed and draft.inks != @without_base.inks and draft != @with_base {
    draft
  } else {
    none
  }
}

// There's no draft with a base until the screens have room for it beside the exact colors' inks.
fn grow_on_base(judge: Judge, so_far: Draft?, allowed: Int) -> Draft? {
  proved require if so_far is some(draft) { draft_fits(draft, judge.design.job, allowed - 1) }
  claim if result is some(grown) { draft_fits(grown, judge.design.job, allowed) }

  if so_far is some(smaller) { return judge.tuner().grow(smaller) }
  smallest = moves.smallest(judge.design.job, try judge.design.job.base)
  if smallest.screen_count() <= allowed { judge.tuner().improve(smallest) } else { none }
}
