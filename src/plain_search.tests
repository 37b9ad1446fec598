// The search as it would be if time were free: every plan that it meets is measured in full, by the
// plain comparison. The real one has to make the same choices.
import ./color
import ./contest { Choice }
import ./cost { Gain }
import ./job { Job }
import ./moves
import ./picture { Pixel }
import ./plain
import ./press { Plan }
import ./recipes { Detail }
import ./search { Findings }

pub fn search(
  job: Job,
  pixels: [Pixel],
  screens: Size,
  detail: Detail,
  least_gain: Gain,
) -> Findings {
  smallest = moves.smallest(job, none)
  needed = smallest.screen_count()
  stocked = job.inks.size + Int(job.base is not none)
  judge = Judge { job, pixels, detail, least_gain }
  var progress = judge.start(smallest), fewer = List<Choice>()
  last = max(needed, min(screens, stocked))
  for allowed in needed..last {
    earlier = copy progress.best
    progress = judge.add_screen(progress, allowed + 1)
    if progress.best != earlier { fewer.push(earlier) }
  }

  Findings { fewer, best: progress.best, with_one_more: judge.add_screen(progress, last + 1).best }
}

type Judge {
  job: read Job,
  pixels: [Pixel],
  detail: Detail,
  least_gain: Gain,
  is_strict: Bool = false,
}

data Progress { without_base: Plan, with_base: Plan?, best: Choice }

fn Judge.start(self, smallest: Plan) -> Progress {
  without_base = @improve(smallest)
  with_base = @start_on_base(smallest.screen_count())
  best = @try_all(@best_of(without_base, with_base), smallest.screen_count())
  Progress { without_base, with_base, best }
}

fn Judge.start_on_base(self, allowed: Int) -> Plan? {
  plan = moves.smallest(@job, try @job.base)
  if plan.screen_count() <= allowed { @improve(plan) } else { none }
}

fn Judge.add_screen(self, take progress: Progress, allowed: Int) -> Progress {
  if progress.best.mismatch == 0 { return progress }

  without_base = @grow(progress.without_base)
  with_base = if progress.with_base is some(smaller) {
    @grow(smaller)
  } else {
    @start_on_base(allowed)
  }

  var found: List<Choice> = [progress.best, @best_of(without_base, with_base)]
  leader = progress.best.plan
  if allowed > 3
      and leader.screen_count() == allowed - 1
      and leader.inks != progress.without_base.inks
      and leader != progress.with_base {
    found.push(@finish(@grow(leader)))
  }

  best = @challenge(progress.best, @try_all(@first_best(found), allowed))
  Progress { without_base, with_base, best }
}

fn Judge.try_all(self, known: Choice, screens: Int) -> Choice {
  if screens == 0 or screens > 3 or @job.inks.size > 30 or @job.shirts.size > 8 { return known }

  if @detail.steps().size > 20 {
    with_20 = search(@job, @pixels, screens, Detail { ..@detail, tints: 20 }, @least_gain).best.plan
    return @first_best([known, @trim(with_20)])
  }

  @first_best([known] + moves.families(@job, screens).flatten().map(plan => @judge(plan)))
}

fn Judge.first_best(self, choices: [Choice]) -> Choice {
  choices.min_by(choice => @rank(choice)) else panic("there's a choice")
}

// The lower cost is better, and on a tie, fewer screens.
fn Judge.rank(self, choice: Choice) -> (F64, Int) {
  weight = @job.shirts.size * @pixels.sum(pixel => Int(pixel.alpha))
  delta_e = (F64(choice.mismatch) / F64(weight)).sqrt() / F64(color.units_per_delta_e)
  screens = choice.plan.screen_count()
  (delta_e + F64(@least_gain.delta_e) * F64(screens), screens)
}

fn Judge.challenge(self, best: Choice, found: Choice) -> Choice {
  if @rank(found) >= @rank(best) { return best }

  var lean = copy found
  loop {
    smaller = moves.removals(lean.plan, @job).map(plan => @judge(plan))
    cheapest = smaller.min_by(choice => @rank(choice)) else break
    if @rank(cheapest) >= @rank(lean) { break }
    lean = cheapest
  }

  if lean.mismatch <= best.mismatch { lean } else { best }
}

fn Judge.best_of(self, without_base: Plan, with_base: Plan?) -> Choice {
  based = @trim(with_base else return @finish(without_base))
  if based.mismatch <= plain.mismatch(@job, @pixels, without_base, @detail) { return based }
  other = @finish(without_base)
  if based.mismatch <= other.mismatch { based } else { other }
}

fn Judge.finish(self, plan: Plan) -> Choice {
  var found: List<Choice> = [@trim(plan)]
  exact = @pixels.filter(pixel => @job.exact.any(entry => entry.color == pixel.color))
  is_harmed = plain.mismatch(@job, exact, plain.plan_of(@job, plan.inks), @detail)
    > plain.mismatch(@job, exact, plan, @detail)
  if is_harmed and @pick(moves.with_each_first(plan, @job)) is some(moved) {
    found.push(@trim(Judge { ..self, is_strict: true }.improve(moved.plan)))
  }

  @first_best(found)
}

fn Judge.trim(self, start: Plan) -> Choice {
  var current = @judge(start)
  loop {
    smaller = moves.removals(current.plan, @job).map(plan => @judge(plan))
    current = smaller.first_where(choice => choice.mismatch <= current.mismatch) else return current
  }
}

fn Judge.grow(self, plan: Plan) -> Plan {
  larger = @pick(moves.additions(plan, @job)) else return plan
  @improve(larger.plan)
}

fn Judge.improve(self, plan: Plan) -> Plan {
  var current = @estimate(plan)
  loop {
    current = @settle(current)
    replaced = @replace_weakest(current.plan) else return current.plan
    if replaced.mismatch >= current.mismatch { return current.plan }
    current = replaced
  }
}

fn Judge.replace_weakest(self, plan: Plan) -> Choice? {
  smaller = moves.removals(plan, @job).filter(rest => rest.has_base == plan.has_base)
  @pick(moves.additions((try @pick(smaller)).plan, @job))
}

fn Judge.settle(self, take start: Choice) -> Choice {
  var current = start, screen = 0, unchanged = 0
  while unchanged < current.plan.screen_count() {
    changed = @pick(moves.changes(current.plan, screen, @job))
    if changed is some(better) and better.mismatch < current.mismatch {
      current = better
      unchanged = 0
    } else {
      unchanged += 1
    }

    screen = (screen + 1) % current.plan.screen_count()
  }

  current
}

fn Judge.pick(self, plans: [Plan]) -> Choice? {
  allowed = plans.filter(plan => not @is_strict or plan == plain.plan_of(@job, plan.inks))
  allowed.map(plan => @estimate(plan)).min_by(choice => choice.mismatch)
}

// Measures what would be printed with a plan's inks.
fn Judge.judge(self, draft: Plan) -> Choice {
  plan = plain.plan_of(@job, draft.inks)
  Choice { plan, mismatch: plain.mismatch(@job, @pixels, plan, @detail) }
}

const quick_recipes = 10_000
const fewest_rough_tints = 8

fn Judge.estimate(self, plan: Plan) -> Choice {
  var rough = @detail
  while rough.steps().size > fewest_rough_tints {
    if recipes.count(plan.screen_count(), plan.has_base, rough) is some(n) and n <= quick_recipes {
      break
    }

    rough.tints -= 1
  }

  Choice { plan, mismatch: plain.mismatch(@job, @pixels, plan, rough) }
}
