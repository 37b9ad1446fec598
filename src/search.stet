// Chooses the inks and their order. It adds one screen at a time, and after each it changes inks
// and reorders screens until no single change helps. While the plans are small, it
// also tries them all.
import parallel
import ./contest { Choice, Records }
import ./cost { Gain }
import ./design { Assessment, Design, Mismatch }
import ./job { Job }
import ./moves { fits, keeps_base_rule }
import ./press { Plan }
import ./recipes { Detail }

// `fewer` has the best choices with fewer screens, smallest first. `with_one_more` is the same as
// `best` if another screen isn't worth it, and none if a run with that screen would be refused.
pub data Findings { fewer: List<Choice>, best: Choice, with_one_more: Choice? }

pub type Refusal = too_few_screens(needed: Int) | too_many_recipes

Refusal is Shown {
  fn text(self) -> LogLine {
    match self {
      :too_few_screens(needed) => "the inks of the exact colors need {needed} screens"
      :too_many_recipes => "there are too many mixtures to compare: lower --tints or --overprints"
    }
  }
}

pub fn search(design: Design, screens: Size, detail: Detail, least_gain: Gain) -> Findings {
  // The plan has no more screens than there are, and has the ink of each exact color.
  claim if succeeds { fits(result.best.plan, design.job, screens) }
  claim if succeeds and result.with_one_more is some(quoted) {
    fits(quoted.plan, design.job, screens + 1) and quoted.mismatch <= result.best.mismatch
  }

  // In the plan, the table and the quote, the base's white is the base if it's printed first.
  claim if succeeds {
    keeps_base_rule(result.best.plan, design.job)
      and every choice in result.fewer { keeps_base_rule(choice.plan, design.job) }
  }

  claim if succeeds and result.with_one_more is some(quoted) {
    keeps_base_rule(quoted.plan, design.job)
  }

  // One more screen gives the same plan, or a better one.
  claim if succeeds and result.with_one_more is some(quoted) {
    quoted == result.best or cost.is_better(design, least_gain, quoted, result.best)
  }

  // It's only refused for these two reasons.
  claim succeeds
    == (screens >= fewest_screens(design.job)
      and not has_too_many_recipes(design.job, screens, detail))

  // There's a quote unless a run with one more screen would be refused.
  claim if succeeds {
    (result.with_one_more is none) == has_too_many_recipes(design.job, screens + 1, detail)
  }

  // The plan and the quote are two steps of one sequence, which doesn't depend on `screens`.
  claim if succeeds {
    result.best == best_with(design, detail, least_gain, screens)
  }

  claim if succeeds and result.with_one_more is some(quoted) {
    quoted == best_with(design, detail, least_gain, screens + 1)
  }

  job = design.job
  needed = fewest_screens(job)
  if screens < needed { fail Refusal.too_few_screens(needed) }

  if has_too_many_recipes(job, screens, detail) { fail Refusal.too_many_recipes }

  judge = Judge { design, detail, least_gain }
  var progress = judge.start(moves.smallest(job, none), judge.coarse_plan(needed))
  var fewer = List<Choice>()
  last = max(needed, min(screens, stocked(job)))
  for allowed in needed..last {
    // Each pass allows one more screen, and no plan ever has more than are allowed so far.
    invariant progress.is_within(job, allowed)
    invariant judge.after(allowed) == progress

    earlier = copy progress.best
    progress = judge.add_screen(progress, allowed + 1, judge.coarse_plan(allowed + 1))
    if progress.best != earlier { fewer.push(earlier) }
  }

  best = copy progress.best
  if has_too_many_recipes(job, screens + 1, detail) {
    return Findings { fewer, best, with_one_more: none }
  }

  if last >= stocked(job) { return Findings { fewer, best, with_one_more: best } }
  quoted = judge.add_screen(progress, last + 1, judge.coarse_plan(last + 1)).best
  Findings { fewer, best, with_one_more: quoted }
}

// A run with one more screen isn't refused, and gives the plan and the mismatch that were quoted.
pub proof fn quote_is_kept(design: Design, screens: Size, detail: Detail, least_gain: Gain) {
  require screens < 1 << 31
  require search(design, screens, detail, least_gain) returns found
    and found.with_one_more is not none
  claim not (search(design, screens + 1, detail, least_gain) fails _)
  claim if search(design, screens + 1, detail, least_gain) returns larger {
    search(design, screens, detail, least_gain).with_one_more == larger.best
  }
}

spec fn best_with(design: Design, detail: Detail, least_gain: Gain, screens: Int) -> Choice? {
  opaque

  Judge { design, detail, least_gain }.after(min(screens, stocked(design.job)))?.best
}

// The search's progress once it has been allowed this many screens.
spec fn Judge.after(self, allowed: Int) -> Progress? {
  decreases max(allowed, 0)

  if allowed <= max(fewest_screens(@design.job), 0) { return @first_step() }
  progress = try @after(allowed - 1)
  if allowed > 1 << 56 or not progress.is_within(@design.job, allowed - 1) { return none }
  @next_step(progress, allowed)
}

// To a proof, these two are none if the step never returns.
fn Judge.first_step(self) -> Progress? {
  @start(moves.smallest(@design.job, none), @coarse_plan(fewest_screens(@design.job)))
}

fn Judge.next_step(self, progress: Progress, allowed: Int) -> Progress? {
  proved require progress.is_within(@design.job, allowed - 1)
  proved require allowed > fewest_screens(@design.job)

  @add_screen(progress, allowed, @coarse_plan(allowed))
}

fn fewest_screens(job: Job) -> Int { moves.smallest(job, none).screen_count() }

// The most screens that a plan could use.
fn stocked(job: Job) -> Int { job.inks.size + Int(job.base is not none) }

fn has_too_many_recipes(job: Job, screens: Int, detail: Detail) -> Bool {
  recipes.count(min(screens, stocked(job)), job.base is not none, detail) is none
}

// A judge that `is_strict` makes no change that leaves the base's white first but not the base.
type Judge { design: read Design, detail: Detail, least_gain: Gain, is_strict: Bool = false }

// A base seldom pays until there are inks to put on it, and then it changes which inks are best. So
// a plan with a base and one without grow side by side. The one without may come to have the base's
// white first, which finds plans that the other misses. `finish` deals with that.
data Progress { without_base: Plan, with_base: Plan?, best: Choice }

spec fn Progress.is_within(self, job: Job, allowed: Int) -> Bool {
  fits(@without_base, job, allowed)
    and fits(@best.plan, job, allowed)
    and keeps_base_rule(@best.plan, job)
    and if @with_base is some(plan) { fits(plan, job, allowed) } else { true }
}

// Trying every plan can give a best one that's neither of those two. It grows beside them, for as
// long as it stays the best and uses all the screens.
fn Progress.third_plan(self, allowed: Int) -> Plan? {
  plan = @best.plan
  if plan.screen_count() == allowed and plan.inks != @without_base.inks and plan != @with_base {
    plan
  } else {
    none
  }
}

// Here and in `add_screen`, the best plan is to be no worse than the `rival`.
fn Judge.start(self, smallest: Plan, rival: Plan?) -> Progress {
  proved require fits(smallest, @design.job, smallest.inks.size)
  proved require if rival is some(plan) { fits(plan, @design.job, smallest.inks.size) }
  claim result.is_within(@design.job, smallest.inks.size)

  without_base = @improve(smallest)
  with_base = @start_on_base(smallest.screen_count())
  ahead = @try_rival(@best_of(without_base, with_base), rival)
  Progress { without_base, with_base, best: @try_all(ahead, smallest.screen_count()) }
}

fn Judge.start_on_base(self, allowed: Int) -> Plan? {
  claim if result is some(started) { fits(started, @design.job, allowed) }

  plan = moves.smallest(@design.job, try @design.job.base)
  if plan.screen_count() <= allowed { @improve(plan) } else { none }
}

fn Judge.grow_on_base(self, with_base: Plan?, allowed: Int) -> Plan? {
  proved require if with_base is some(plan) { fits(plan, @design.job, allowed - 1) }
  claim if result is some(grown) { fits(grown, @design.job, allowed) }

  if with_base is some(smaller) { @grow(smaller) } else { @start_on_base(allowed) }
}

// `allowed` is the number of screens with the new one.
fn Judge.add_screen(self, take progress: Progress, allowed: Int, rival: Plan?) -> Progress {
  proved require progress.is_within(@design.job, allowed - 1)
  proved require if rival is some(plan) { fits(plan, @design.job, allowed) }
  claim result.is_within(@design.job, allowed)
  claim result.best.mismatch <= (old progress).best.mismatch
  claim result.best == (old progress).best or @is_better(result.best, (old progress).best)

  if progress.best.mismatch == 0 { return progress }

  (with_base, without_base) = parallel.both_complete(
    () => @grow_on_base(progress.with_base, allowed),
    () => @grow(progress.without_base),
  )

  var ahead = @better_of(progress.best, @best_of(without_base, with_base))
  if not @can_try_all(allowed) and progress.third_plan(allowed - 1) is some(plan) {
    ahead = @better_of(ahead, @finish(@grow(plan)))
  }

  ahead = @try_all(@try_rival(ahead, rival), allowed)
  Progress { without_base, with_base, best: @challenge(progress.best, ahead) }
}

// If it's only the tints that are too many to try every plan, this returns the one that a run with
// few enough would give.
fn Judge.coarse_plan(self, screens: Int) -> Plan? {
  proved require screens >= fewest_screens(@design.job)
  claim if result is some(plan) { fits(plan, @design.job, screens) }

  coarse = Judge { ..self, detail: Detail { ..@detail, tints: most_tints_to_try_all } }
  if @can_try_all(screens) or not coarse.can_try_all(screens) { return none }

  var progress = coarse.start(moves.smallest(@design.job, none), none)
  for allowed in fewest_screens(@design.job)..screens {
    progress = coarse.add_screen(progress, allowed + 1, none)
  }

  progress.best.plan
}

fn Judge.try_rival(self, known: Choice, rival: Plan?) -> Choice {
  proved require if rival is some(plan) { fits(plan, @design.job, plan.inks.size) }

  if rival is some(plan) and plan != known.plan { @better_of(known, @trim(plan)) } else { known }
}

const most_tints_to_try_all = 20

// These limits are those that README.md gives.
fn Judge.can_try_all(self, screens: Int) -> Bool {
  1 <= screens <= 3
    and @design.job.inks.size <= 30
    and @design.job.shirts.size <= 8
    and @detail.steps().size <= most_tints_to_try_all
}

// Returns the best of all plans with just this many screens, if they can be tried and it's better
// than the one that's `known`. The closer that is, the sooner the others are ruled out.
fn Judge.try_all(self, take known: Choice, screens: Int) -> Choice {
  claim result == old known
    or (fits(result.plan, @design.job, screens) and keeps_base_rule(result.plan, @design.job))

  var best = known
  if not @can_try_all(screens) { return best }

  sketched = @design.with_tiny_sketch()
  for family in moves.families(@design.job, screens) {
    rest = moves.without_screen(family[0], screens - 1)
    limit = cost.limit(@design, @least_gain, screens, best)
    var records = Records()
    best = contest.winner(sketched, family, rest, @detail, limit, edit records) else continue
  }

  best
}

// The first wins a tie.
fn Judge.better_of(self, first: Choice, second: Choice) -> Choice {
  if @is_better(second, first) { second } else { first }
}

fn Judge.is_better(self, choice: Choice, rival: Choice) -> Bool {
  cost.is_better(@design, @least_gain, choice, rival)
}

// Returns what's worth printing of the plan that was `found`, if that's better than the best so
// far. It's going to be the quote for one more screen, so it mustn't be further from the artwork
// either.
fn Judge.challenge(self, best: Choice, found: Choice) -> Choice {
  proved require fits(found.plan, @design.job, found.plan.inks.size)
  proved require keeps_base_rule(best.plan, @design.job)
    and keeps_base_rule(found.plan, @design.job)
  claim result == best or fits(result.plan, @design.job, found.plan.inks.size)
  claim keeps_base_rule(result.plan, @design.job)

  // Weighing each screen of a large plan takes long, so that's kept for a plan that's ahead.
  lean = if @is_better(found, best) { @economize(found) } else { found }
  if @is_better(lean, best) and lean.mismatch <= best.mismatch { lean } else { best }
}

// Takes out the screen that's missed least, until each gains more than the least gain. Those that
// gain nothing at all have to be gone already.
fn Judge.economize(self, take trimmed: Choice) -> Choice {
  proved require fits(trimmed.plan, @design.job, trimmed.plan.inks.size)
  proved require keeps_base_rule(trimmed.plan, @design.job)
  claim fits(result.plan, @design.job, (old trimmed).plan.inks.size)
  claim keeps_base_rule(result.plan, @design.job)

  var current = trimmed, records = Records()
  while @least_gain != cost.any_gain and current.plan.screen_count() > 0 {
    limit = cost.limit(@design, @least_gain, current.plan.screen_count() - 1, current)
    smaller = moves.printed_removals(current.plan, @design.job)
    current = contest.winner(@design, smaller, none, @detail, limit, edit records) else break
  }

  current
}

// The base wins a tie.
fn Judge.best_of(self, without_base: Plan, with_base: Plan?) -> Choice {
  proved require fits(without_base, @design.job, without_base.inks.size)
  proved require if with_base is some(plan) { fits(plan, @design.job, plan.inks.size) }
  claim fits(result.plan, @design.job, max(without_base.inks.size, with_base?.inks.size else 0))
  claim keeps_base_rule(result.plan, @design.job)

  based = @trim(with_base else return @finish(without_base))
  if not @is_below(without_base, based.mismatch) { return based }
  other = @finish(without_base)
  if other.mismatch < based.mismatch { other } else { based }
}

// If a plan has grown to have the base's white first, that becomes the base. It then lies under the
// exact colors, and where that harms them, it may be better to print another screen first.
fn Judge.finish(self, plan: Plan) -> Choice {
  proved require fits(plan, @design.job, plan.inks.size)
  claim fits(result.plan, @design.job, plan.inks.size) and keeps_base_rule(result.plan, @design.job)

  (job, trimmed) = (@design.job, @trim(plan))
  if @design.exact_mismatch(plan.as_printed(job)) <= @design.exact_mismatch(plan) { return trimmed }

  var records = Records()
  moved = @pick(moves.with_each_first(plan, job), none, none, edit records) else return trimmed
  @better_of(trimmed, @trim(Judge { ..self, is_strict: true }.improve(moved.plan, records)))
}

// Measures the plan as it would be printed, and takes out any screens that do nothing for it.
fn Judge.trim(self, plan: Plan) -> Choice {
  proved require fits(plan, @design.job, plan.inks.size)
  claim fits(result.plan, @design.job, plan.inks.size) and keeps_base_rule(result.plan, @design.job)

  var current = plan.as_printed(@design.job), known = @design.assess(current, @detail)
  loop {
    smaller = moves.printed_removals(current, @design.job)
    current = smaller.first_where(rest => @is_as_good(rest, current, known))
      else return Choice { plan: current, mismatch: known.mismatch }
    known = @design.assess(current, @detail)
  }
}

// `rest` is the plan without one of its screens.
fn Judge.is_as_good(self, rest: Plan, plan: Plan, known: Assessment) -> Bool {
  screen = if rest.has_base == plan.has_base { plan.inks.common_prefix(rest.inks).size } else { 0 }

  // A white that becomes the base stops counting as an overprint, so the rest has new recipes.
  has_new_recipes = rest.has_base and not plan.has_base
  if known.is_needed[screen]
      and not has_new_recipes
      and @design.exact_mismatch(rest) >= @design.exact_mismatch(plan) {
    return false
  }

  @is_below(rest, known.mismatch + 1)
}

fn Judge.is_below(self, plan: Plan, limit: Mismatch) -> Bool {
  var records = Records()
  contest.winner(@design, [plan], none, @detail, limit, edit records) is not none
}

fn Judge.grow(self, plan: Plan) -> Plan {
  proved require fits(plan, @design.job, plan.inks.size)
  claim fits(result, @design.job, plan.inks.size + 1)

  var records = Records()
  larger = @pick(moves.additions(plan, @design.job), plan, none, edit records) else return plan
  @improve(larger.plan, records)
}

fn Judge.improve(self, plan: Plan, take known: Records = Records()) -> Plan {
  proved require fits(plan, @design.job, plan.inks.size)
  claim fits(result, @design.job, plan.inks.size)

  var records = known
  var current = @pick([plan], none, none, edit records) else panic("there's a plan to pick")
  loop {
    current = @settle(current, edit records)
    current = @replace_weakest(current, edit records) else return current.plan
  }
}

// A new ink may only help at another place in the order. That's too many plans to try for every
// screen, so this tries them for the one that would be missed least. It returns none unless one of
// them is better.
fn Judge.replace_weakest(self, current: Choice, edit records: Records) -> Choice? {
  claim if result is some(replaced) { fits(replaced.plan, @design.job, current.plan.inks.size) }

  plan = current.plan
  smaller = moves.removals(plan, @design.job).filter(rest => rest.has_base == plan.has_base)
  rest = (try @pick(smaller, none, none, edit records)).plan
  @pick(moves.additions(rest, @design.job), rest, current.mismatch, edit records)
}

// Goes round the screens, making the best change to each, until a whole round changes nothing.
fn Judge.settle(self, take start: Choice, edit records: Records) -> Choice {
  proved require fits(start.plan, @design.job, start.plan.inks.size)
  claim fits(result.plan, @design.job, (old start).plan.inks.size)

  var current = start, screen = 0, unchanged = 0
  while unchanged < current.plan.screen_count() {
    changes = moves.changes(current.plan, screen, @design.job)
    rest = moves.without_screen(current.plan, screen)
    if @pick(changes, rest, current.mismatch, edit records) is some(better) {
      current = better
      unchanged = 0
    } else {
      unchanged += 1
    }

    screen = (screen + 1) % current.plan.screen_count()
  }

  current
}

// Returns the first of the plans with the best estimate, if that's below the limit. They all have
// one shape, and if there's a `rest`, each is that with one more ink.
fn Judge.pick(
  self,
  plans: [Plan],
  rest: Plan?,
  limit: Mismatch?,
  edit records: Records,
) -> Choice? {
  claim if result is some(choice) { plans.has(choice.plan) }

  allowed = plans.filter(plan => not @is_strict or plan == plan.as_printed(@design.job))
  contest.winner(@design, allowed, rest, @rough_detail(try plans.first()), limit, edit records)
}

const quick_recipes = 10_000
const fewest_rough_tints = 8

// Finer tints smooth a gradient, but seldom change which inks are best. So the hundreds of changes
// to a large plan are tried with fewer tints, and only the winners are judged with them all. Two
// estimates can only be compared if their plans have the same shape.
fn Judge.rough_detail(self, plan: Plan) -> Detail {
  var rough = @detail
  while rough.steps().size > fewest_rough_tints {
    if recipes.count(plan.screen_count(), plan.has_base, rough) is some(n) and n <= quick_recipes {
      break
    }

    rough.tints -= 1
  }

  rough
}
