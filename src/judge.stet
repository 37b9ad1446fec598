// Turns drafts into plans, measures them in full, and says which is best and which of its screens
// are worth preparing.
import ./contest { Records }
import ./cost { Choice, Gain }
import ./design { Assessment, Design, Mismatch }
import ./moves { draft_fits, fits, keeps_base_rule }
import ./press { Draft, Plan }
import ./recipes { Detail }
import ./tuner { Tuner }

pub data Judge { design: read Design, detail: Detail, least_gain: Gain }

pub fn Judge.tuner(self) -> Tuner { Tuner(@design, @detail) }

const most_tints_to_try_all = 20

// These limits are those that README.md gives.
pub fn Judge.can_try_all(self, screens: Int) -> Bool {
  1 <= screens <= 3
    and @design.job.inks.size <= 30
    and @design.job.shirts.size <= 8
    and @detail.steps().size <= most_tints_to_try_all
}

// If it's only the tints that are too many to try every plan, this returns a judge with few enough.
pub fn Judge.coarser(self, screens: Int) -> Judge? {
  from self
  claim if result is some(coarse) { coarse.design.job == @design.job }

  coarse = Judge { ..self, detail: Detail { ..@detail, tints: most_tints_to_try_all } }
  if coarse.can_try_all(screens) and not @can_try_all(screens) { coarse } else { none }
}

// Looks beyond what the tuner found, which is `known`. That's at a plan that's `offered`, or else
// at all of those with this many screens.
pub fn Judge.try_others(self, take known: Choice, screens: Int, offered: Plan?) -> Choice {
  proved require if offered is some(plan) {
    fits(plan, @design.job, screens) and keeps_base_rule(plan, @design.job)
  }

  claim result == old known
    or (fits(result.plan, @design.job, screens) and keeps_base_rule(result.plan, @design.job))

  plan = offered else return @try_all(known, screens)
  if plan == known.plan { known } else { @better_of(known, @trim(plan)) }
}

// Returns the best of all plans with just this many screens, if they can be tried and it's better
// than the one that's `known`. The closer that is, the sooner the others are ruled out.
fn Judge.try_all(self, take known: Choice, screens: Int) -> Choice {
  claim result == old known
    or (fits(result.plan, @design.job, screens) and keeps_base_rule(result.plan, @design.job))

  var best = known
  if not @can_try_all(screens) { return best }

  design = @design.with_tiny_sketch()
  sketched = Judge { ..self, design }
  for family in moves.families(@design.job, screens) {
    rest = moves.without_screen(family[0].draft(), screens - 1)
    limit = cost.limit(@design, @least_gain, screens, best)
    var records = Records()
    best = sketched.winner(family, rest, limit, edit records) else continue
  }

  best
}

// The first wins a tie.
pub fn Judge.better_of(self, first: Choice, second: Choice) -> Choice {
  if @is_better(second, first) { second } else { first }
}

pub fn Judge.is_better(self, choice: Choice, rival: Choice) -> Bool {
  cost.is_better(@design, @least_gain, choice, rival)
}

// Returns what's worth printing of the plan that was `found`, if that's better than the best so
// far. It's going to be the quote for one more screen, so it mustn't be further from the artwork
// either.
pub fn Judge.challenge(self, best: Choice, found: Choice) -> Choice {
  proved require fits(found.plan, @design.job, found.plan.inks.size)
  proved require keeps_base_rule(best.plan, @design.job)
    and keeps_base_rule(found.plan, @design.job)
  claim result == best or fits(result.plan, @design.job, found.plan.inks.size)
  claim keeps_base_rule(result.plan, @design.job)

  // Weighing each screen of a large plan takes long, so that's kept for a plan that's ahead.
  lean = if @is_better(found, best) { @economize(found) } else { found }
  if @is_better(lean, best) and lean.mismatch <= best.mismatch { lean } else { best }
}

// Takes out the screen that's missed least, until each gains more than the least gain. Those that
// gain nothing at all have to be gone already.
fn Judge.economize(self, take trimmed: Choice) -> Choice {
  proved require fits(trimmed.plan, @design.job, trimmed.plan.inks.size)
  proved require keeps_base_rule(trimmed.plan, @design.job)
  claim fits(result.plan, @design.job, (old trimmed).plan.inks.size)
  claim keeps_base_rule(result.plan, @design.job)

  var current = trimmed, records = Records()
  while @least_gain != cost.any_gain and current.plan.screen_count() > 0 {
    limit = cost.limit(@design, @least_gain, current.plan.screen_count() - 1, current)
    smaller = moves.smaller_plans(current.plan, @design.job)
    current = @winner(smaller, none, limit, edit records) else break
  }

  current
}

// The base wins a tie.
pub fn Judge.best_of(self, without_base: Draft, with_base: Draft?) -> Choice {
  proved require draft_fits(without_base, @design.job, without_base.inks.size)
  proved require if with_base is some(draft) { draft_fits(draft, @design.job, draft.inks.size) }
  claim fits(result.plan, @design.job, max(without_base.inks.size, with_base?.inks.size else 0))
  claim keeps_base_rule(result.plan, @design.job)

  based = @plan_for(with_base else return @plan_for(without_base))
  if not @is_below(without_base, based.mismatch) { return based }
  other = @plan_for(without_base)
  if other.mismatch < based.mismatch { other } else { based }
}

// If a draft has grown to have the base's white first, that becomes the base. It then lies under
// the exact colors, and where that harms them, it may be better to print another screen first.
pub fn Judge.plan_for(self, draft: Draft) -> Choice {
  proved require draft_fits(draft, @design.job, draft.inks.size)
  claim fits(result.plan, @design.job, draft.inks.size)
    and keeps_base_rule(result.plan, @design.job)

  plan = draft.as_printed(@design.job)
  trimmed = @trim(plan)
  if @design.exact_mismatch(plan.draft()) <= @design.exact_mismatch(draft) { return trimmed }

  moved = @tuner().with_another_first(draft) else return trimmed
  @better_of(trimmed, @trim(moved.as_printed(@design.job)))
}

// Measures the plan, and takes out any screens that do nothing for it.
fn Judge.trim(self, plan: Plan) -> Choice {
  proved require fits(plan, @design.job, plan.inks.size) and keeps_base_rule(plan, @design.job)
  claim fits(result.plan, @design.job, plan.inks.size) and keeps_base_rule(result.plan, @design.job)

  var current = copy plan
  loop {
    known = @design.assess(current.draft(), @detail)
    current = moves.smaller_plans(current, @design.job).first_where(rest => {
      not @is_surely_worse(rest, current, known) and @is_below(rest.draft(), known.mismatch + 1)
    }) else return Choice { plan: current, mismatch: known.mismatch }
  }
}

// `rest` is the plan without one of its screens. This saves measuring it, if some color needs that
// screen and nothing else can gain by its loss.
fn Judge.is_surely_worse(self, rest: Plan, plan: Plan, known: Assessment) -> Bool {
  // A white that becomes the base stops counting as an overprint, so more mixtures are allowed.
  if rest.has_base and not plan.has_base { return false }

  screen = if rest.has_base == plan.has_base { plan.inks.common_prefix(rest.inks).size } else { 0 }
  known.is_needed[screen]
    and @design.exact_mismatch(rest.draft()) >= @design.exact_mismatch(plan.draft())
}

fn Judge.is_below(self, draft: Draft, limit: Mismatch) -> Bool {
  var records = Records()
  contest.winner(@design, [draft], none, @detail, limit, edit records) is not none
}

// This is `contest.winner` for plans.
fn Judge.winner(
  self,
  plans: [Plan],
  rest: Draft?,
  limit: Mismatch,
  edit records: Records,
) -> Choice? {
  proved require every plan in plans { keeps_base_rule(plan, @design.job) }
  claim if result is some(choice) { plans.has(choice.plan) }

  drafts = plans.map(plan => plan.draft())
  won = try contest.winner(@design, drafts, rest, @detail, limit, edit records)
  Choice { plan: won.draft.as_printed(@design.job), mismatch: won.mismatch }
}
