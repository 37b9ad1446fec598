// Improves a single draft, one change at a time. It only compares estimates, and never asks whether
// a screen is worth preparing.
import ./contest { Records, Trial }
import ./design { Design, Mismatch }
import ./moves { draft_fits }
import ./press { Draft }
import ./recipes { Detail }

// With `only_printable`, it makes no change that leaves the base's white first but not the base.
pub type Tuner { design: read Design, detail: Detail, only_printable: Bool = false }

pub fn Tuner.new(design: Design, detail: Detail) -> Tuner { Tuner { design, detail } }

// Adds the ink that helps most, if any is unused, and improves the result.
pub fn Tuner.grow(self, draft: Draft) -> Draft {
  proved require draft_fits(draft, @design.job, draft.inks.size)
  claim draft_fits(result, @design.job, draft.inks.size + 1)

  var records = Records()
  larger = @pick(moves.additions(draft, @design.job), draft, none, edit records) else return draft
  @improve(larger.draft, records)
}

// Returns the best that it can reach with another screen in front, and then without letting the
// base's white back to the front. The draft has no base.
pub fn Tuner.with_another_first(self, draft: Draft) -> Draft? {
  proved require draft_fits(draft, @design.job, draft.inks.size)
  claim if result is some(moved) { draft_fits(moved, @design.job, draft.inks.size) }

  var records = Records()
  moved = try @pick(moves.with_each_first(draft, @design.job), none, none, edit records)
  Tuner { ..self, only_printable: true }.improve(moved.draft, records)
}

// Changes inks and reorders screens until no single change helps.
pub fn Tuner.improve(self, draft: Draft, take known: Records = Records()) -> Draft {
  proved require draft_fits(draft, @design.job, draft.inks.size)
  claim draft_fits(result, @design.job, draft.inks.size)

  var records = known
  var current = @pick([draft], none, none, edit records) else panic("there's a draft to pick")
  loop {
    current = @settle(current, edit records)
    current = @replace_weakest(current, edit records) else return current.draft
  }
}

// A new ink may only help at another place in the order. That's too many drafts to try for every
// screen, so this tries them for the one that would be missed least. It returns none unless one of
// them is better.
fn Tuner.replace_weakest(self, current: Trial, edit records: Records) -> Trial? {
  claim if result is some(replaced) {
    draft_fits(replaced.draft, @design.job, current.draft.inks.size)
  }

  draft = current.draft
  smaller = moves.removals(draft, @design.job).filter(rest => rest.has_base == draft.has_base)
  rest = (try @pick(smaller, none, none, edit records)).draft
  @pick(moves.additions(rest, @design.job), rest, current.mismatch, edit records)
}

// Goes round the screens, making the best change to each, until a whole round changes nothing.
fn Tuner.settle(self, take start: Trial, edit records: Records) -> Trial {
  proved require draft_fits(start.draft, @design.job, start.draft.inks.size)
  claim draft_fits(result.draft, @design.job, (old start).draft.inks.size)

  var current = start, screen = 0, unchanged = 0
  while unchanged < current.draft.screen_count() {
    changes = moves.changes(current.draft, screen, @design.job)
    rest = moves.without_screen(current.draft, screen)
    if @pick(changes, rest, current.mismatch, edit records) is some(better) {
      current = better
      unchanged = 0
    } else {
      unchanged += 1
    }

    screen = (screen + 1) % current.draft.screen_count()
  }

  current
}

// Returns the first of the drafts with the best estimate, if that's below the limit. They all have
// one shape, and if there's a `rest`, each is that with one more ink.
fn Tuner.pick(
  self,
  drafts: [Draft],
  rest: Draft?,
  limit: Mismatch?,
  edit records: Records,
) -> Trial? {
  claim if result is some(trial) { drafts.has(trial.draft) }

  allowed = drafts.filter(draft => not @only_printable or draft.is_printable(@design.job))
  contest.winner(@design, allowed, rest, @rough_detail(try drafts.first()), limit, edit records)
}

const quick_recipes = 10_000
const fewest_rough_tints = 8

// Finer tints smooth a gradient, but seldom change which inks are best. So the hundreds of changes
// to a large draft are tried with fewer tints, and only the winners are judged with them all. Two
// estimates can only be compared if their drafts have the same shape.
pub fn Tuner.rough_detail(self, draft: Draft) -> Detail {
  var rough = @detail
  while rough.steps().size > fewest_rough_tints {
    if recipes.count(draft.screen_count(), draft.has_base, rough) is some(n)
        and n <= quick_recipes {
      break
    }

    rough.tints -= 1
  }

  rough
}
