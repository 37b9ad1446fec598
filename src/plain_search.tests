// The search as it would be if time were free: every plan that it meets is measured in full, by the
// plain comparison. The real one has to make the same choices.
import ./color
import ./contest { Trial }
import ./cost { Choice, Gain }
import ./job { Job }
import ./moves
import ./picture { Pixel }
import ./plain
import ./press { Draft }
import ./recipes { Detail }
import ./search { Findings }

pub fn search(
  job: Job,
  pixels: [Pixel],
  screens: Size,
  detail: Detail,
  least_gain: Gain,
) -> Findings {
  smallest = moves.smallest(job, none)
  needed = smallest.screen_count()
  stocked = job.inks.size + Int(job.base is not none)
  judge = Judge { job, pixels, detail, least_gain }
  var progress = judge.start(smallest), fewer = List<Choice>()
  last = max(needed, min(screens, stocked))
  for allowed in needed..last {
    earlier = copy progress.best
    progress = judge.add_screen(progress, allowed + 1)
    if progress.best != earlier { fewer.push(earlier) }
  }

  Findings { fewer, best: progress.best, with_one_more: judge.add_screen(progress, last + 1).best }
}

type Judge {
  job: read Job,
  pixels: [Pixel],
  detail: Detail,
  least_gain: Gain,
  is_strict: Bool = false,
}

data Progress { without_base: Draft, with_base: Draft?, best: Choice }

fn Judge.start(self, smallest: Draft) -> Progress {
  without_base = @improve(smallest)
  with_base = @start_on_base(smallest.screen_count())
  best = @try_all(@best_of(without_base, with_base), smallest.screen_count())
  Progress { without_base, with_base, best }
}

fn Judge.start_on_base(self, allowed: Int) -> Draft? {
  draft = moves.smallest(@job, try @job.base)
  if draft.screen_count() <= allowed { @improve(draft) } else { none }
}

fn Judge.add_screen(self, take progress: Progress, allowed: Int) -> Progress {
  if progress.best.mismatch == 0 { return progress }

  without_base = @grow(progress.without_base)
  with_base = if progress.with_base is some(smaller) {
    @grow(smaller)
  } else {
    @start_on_base(allowed)
  }

  var found: List<Choice> = [progress.best, @best_of(without_base, with_base)]
  leader = progress.best.plan.draft()
  if allowed > 3
      and leader.screen_count() == allowed - 1
      and leader.inks != progress.without_base.inks
      and leader != progress.with_base {
    found.push(@finish(@grow(leader)))
  }

  best = @challenge(progress.best, @try_all(@first_best(found), allowed))
  Progress { without_base, with_base, best }
}

fn Judge.try_all(self, known: Choice, screens: Int) -> Choice {
  if screens == 0 or screens > 3 or @job.inks.size > 30 or @job.shirts.size > 8 { return known }

  if @detail.steps().size > 20 {
    with_20 = search(@job, @pixels, screens, Detail { ..@detail, tints: 20 }, @least_gain).best.plan
    return @first_best([known, @trim(with_20.draft())])
  }

  @first_best([known] + moves.families(@job, screens).flatten().map(plan => @judge(plan.draft())))
}

fn Judge.first_best(self, choices: [Choice]) -> Choice {
  choices.min_by(choice => @rank(choice)) else panic("there's a choice")
}

// The lower cost is better, and on a tie, fewer screens.
fn Judge.rank(self, choice: Choice) -> (F64, Int) {
  weight = @job.shirts.size * @pixels.sum(pixel => Int(pixel.alpha))
  delta_e = (F64(choice.mismatch) / F64(weight)).sqrt() / F64(color.units_per_delta_e)
  screens = choice.plan.screen_count()
  (delta_e + F64(@least_gain.delta_e) * F64(screens), screens)
}

fn Judge.challenge(self, best: Choice, found: Choice) -> Choice {
  if @rank(found) >= @rank(best) { return best }

  var lean = copy found
  loop {
    smaller = moves.removals(lean.plan.draft(), @job).map(draft => @judge(draft))
    cheapest = smaller.min_by(choice => @rank(choice)) else break
    if @rank(cheapest) >= @rank(lean) { break }
    lean = cheapest
  }

  if lean.mismatch <= best.mismatch { lean } else { best }
}

fn Judge.best_of(self, without_base: Draft, with_base: Draft?) -> Choice {
  based = @trim(with_base else return @finish(without_base))
  if based.mismatch <= plain.mismatch(@job, @pixels, without_base, @detail) { return based }
  other = @finish(without_base)
  if based.mismatch <= other.mismatch { based } else { other }
}

fn Judge.finish(self, draft: Draft) -> Choice {
  var found: List<Choice> = [@trim(draft)]
  exact = @pixels.filter(pixel => @job.exact.any(entry => entry.color == pixel.color))
  is_harmed = plain.mismatch(@job, exact, plain.plan_of(@job, draft.inks).draft(), @detail)
    > plain.mismatch(@job, exact, draft, @detail)
  if is_harmed and @pick(moves.with_each_first(draft, @job)) is some(moved) {
    found.push(@trim(Judge { ..self, is_strict: true }.improve(moved.draft)))
  }

  @first_best(found)
}

fn Judge.trim(self, start: Draft) -> Choice {
  var current = @judge(start)
  loop {
    smaller = moves.removals(current.plan.draft(), @job).map(draft => @judge(draft))
    current = smaller.first_where(choice => choice.mismatch <= current.mismatch) else return current
  }
}

fn Judge.grow(self, draft: Draft) -> Draft {
  larger = @pick(moves.additions(draft, @job)) else return draft
  @improve(larger.draft)
}

fn Judge.improve(self, draft: Draft) -> Draft {
  var current = @estimate(draft)
  loop {
    current = @settle(current)
    replaced = @replace_weakest(current.draft) else return current.draft
    if replaced.mismatch >= current.mismatch { return current.draft }
    current = replaced
  }
}

fn Judge.replace_weakest(self, draft: Draft) -> Trial? {
  smaller = moves.removals(draft, @job).filter(rest => rest.has_base == draft.has_base)
  @pick(moves.additions((try @pick(smaller)).draft, @job))
}

fn Judge.settle(self, take start: Trial) -> Trial {
  var current = start, screen = 0, unchanged = 0
  while unchanged < current.draft.screen_count() {
    changed = @pick(moves.changes(current.draft, screen, @job))
    if changed is some(better) and better.mismatch < current.mismatch {
      current = better
      unchanged = 0
    } else {
      unchanged += 1
    }

    screen = (screen + 1) % current.draft.screen_count()
  }

  current
}

fn Judge.pick(self, drafts: [Draft]) -> Trial? {
  allowed =
    drafts.filter(draft => not @is_strict or draft == plain.plan_of(@job, draft.inks).draft())
  allowed.map(draft => @estimate(draft)).min_by(trial => trial.mismatch)
}

// Measures what would be printed with a plan's inks.
fn Judge.judge(self, draft: Draft) -> Choice {
  plan = plain.plan_of(@job, draft.inks)
  Choice { plan, mismatch: plain.mismatch(@job, @pixels, plan.draft(), @detail) }
}

const quick_recipes = 10_000
const fewest_rough_tints = 8

fn Judge.estimate(self, draft: Draft) -> Trial {
  var rough = @detail
  while rough.steps().size > fewest_rough_tints {
    if recipes.count(draft.screen_count(), draft.has_base, rough) is some(n)
        and n <= quick_recipes {
      break
    }

    rough.tints -= 1
  }

  Trial { draft, mismatch: plain.mismatch(@job, @pixels, draft, rough) }
}
