// Improves a single plan, one change at a time. It only compares estimates, and never asks whether
// a screen is worth preparing.
import ./contest { Choice, Records }
import ./design { Design, Mismatch }
import ./moves { fits }
import ./press { Plan }
import ./recipes { Detail }

// With `only_printable`, it makes no change that leaves the base's white first but not the base.
pub type Tuner { design: read Design, detail: Detail, only_printable: Bool = false }

pub fn Tuner.new(design: Design, detail: Detail) -> Tuner { Tuner { design, detail } }

// Adds the ink that helps most, if any is unused, and improves the result.
pub fn Tuner.grow(self, plan: Plan) -> Plan {
  proved require fits(plan, @design.job, plan.inks.size)
  claim fits(result, @design.job, plan.inks.size + 1)

  var records = Records()
  larger = @pick(moves.additions(plan, @design.job), plan, none, edit records) else return plan
  @improve(larger.plan, records)
}

// Returns the best that it can reach with another screen in front, and then without letting the
// base's white back to the front. The plan has no base.
pub fn Tuner.with_another_first(self, plan: Plan) -> Plan? {
  proved require fits(plan, @design.job, plan.inks.size)
  claim if result is some(moved) { fits(moved, @design.job, plan.inks.size) }

  var records = Records()
  moved = try @pick(moves.with_each_first(plan, @design.job), none, none, edit records)
  Tuner { ..self, only_printable: true }.improve(moved.plan, records)
}

// Changes inks and reorders screens until no single change helps.
pub fn Tuner.improve(self, plan: Plan, take known: Records = Records()) -> Plan {
  proved require fits(plan, @design.job, plan.inks.size)
  claim fits(result, @design.job, plan.inks.size)

  var records = known
  var current = @pick([plan], none, none, edit records) else panic("there's a plan to pick")
  loop {
    current = @settle(current, edit records)
    current = @replace_weakest(current, edit records) else return current.plan
  }
}

// A new ink may only help at another place in the order. That's too many plans to try for every
// screen, so this tries them for the one that would be missed least. It returns none unless one of
// them is better.
fn Tuner.replace_weakest(self, current: Choice, edit records: Records) -> Choice? {
  claim if result is some(replaced) { fits(replaced.plan, @design.job, current.plan.inks.size) }

  plan = current.plan
  smaller = moves.removals(plan, @design.job).filter(rest => rest.has_base == plan.has_base)
  rest = (try @pick(smaller, none, none, edit records)).plan
  @pick(moves.additions(rest, @design.job), rest, current.mismatch, edit records)
}

// Goes round the screens, making the best change to each, until a whole round changes nothing.
fn Tuner.settle(self, take start: Choice, edit records: Records) -> Choice {
  proved require fits(start.plan, @design.job, start.plan.inks.size)
  claim fits(result.plan, @design.job, (old start).plan.inks.size)

  var current = start, screen = 0, unchanged = 0
  while unchanged < current.plan.screen_count() {
    changes = moves.changes(current.plan, screen, @design.job)
    rest = moves.without_screen(current.plan, screen)
    if @pick(changes, rest, current.mismatch, edit records) is some(better) {
      current = better
      unchanged = 0
    } else {
      unchanged += 1
    }

    screen = (screen + 1) % current.plan.screen_count()
  }

  current
}

// Returns the first of the plans with the best estimate, if that's below the limit. They all have
// one shape, and if there's a `rest`, each is that with one more ink.
fn Tuner.pick(
  self,
  plans: [Plan],
  rest: Plan?,
  limit: Mismatch?,
  edit records: Records,
) -> Choice? {
  claim if result is some(choice) { plans.has(choice.plan) }

  allowed = plans.filter(plan => not @only_printable or plan == plan.as_printed(@design.job))
  contest.winner(@design, allowed, rest, @rough_detail(try plans.first()), limit, edit records)
}

const quick_recipes = 10_000
const fewest_rough_tints = 8

// Finer tints smooth a gradient, but seldom change which inks are best. So the hundreds of changes
// to a large plan are tried with fewer tints, and only the winners are judged with them all. Two
// estimates can only be compared if their plans have the same shape.
pub fn Tuner.rough_detail(self, plan: Plan) -> Detail {
  var rough = @detail
  while rough.steps().size > fewest_rough_tints {
    if recipes.count(plan.screen_count(), plan.has_base, rough) is some(n) and n <= quick_recipes {
      break
    }

    rough.tints -= 1
  }

  rough
}
