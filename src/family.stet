// Measures plans that each add one ink to the same smaller plan. That plan's matches are found
// once, and then only the recipes that have the new ink are mixed, and few of those get past its
// caps.
import parallel
import ./design { Design, Mismatch }
import ./job { InkId }
import ./mixer { Mixer }
import ./press { Plan }
import ./recipes { Detail, Recipes, max_places }
import ./survey { Survey }

// `guess` is roughly the mismatch of the `rest` by itself.
pub type Family {
  design: read Design,
  rest: read Plan,
  detail: Detail,
  survey: Survey,
  pub readonly guess: Mismatch,
}

pub fn Family.new(design: Design, rest: Plan, detail: Detail) -> Family {
  mixer = Mixer.new(design.job, rest.inks, Recipes.new(rest.screen_count(), rest.has_base, detail))
  var survey = Survey.new(design.ladder, mixer)
  guess = survey.prepare(0, 0) + design.ladder.slack(0) + design.exact_mismatch(rest)
  Family { design, rest, detail, survey, guess }
}

pub fn Family.is_prepared(self, level: Size) -> Bool { @survey.is_prepared(level) }

// One ink at several places in the order.
data Batch { ink: InkId, places: List<Size> = [] }

fn Family.batches(self, plans: [Plan]) -> List<Batch> {
  var batches = List<Batch>()
  for plan in plans {
    place = plan.inks.common_prefix(@rest.inks).size
    ink = plan.inks[place]
    if not (batches.last() is some(last) and last.ink == ink and last.places.size < max_places) {
      batches.push(Batch { ink })
    }

    edit batch = batches[batches.size - 1]
    batch.places.push(place)
  }

  batches
}

// Returns what `Design.bound` would for each plan.
pub fn Family.bounds(edit self, plans: [Plan], level: Size) -> List<Mismatch> {
  batches = @batches(plans)
  without = @survey.prepare(level, batches.size * @survey.size() / 2)
  gains = parallel.map(batches, batch => @gains(batch, level)).flatten()
  List.filled_by(plans.size, i => without - gains[i] + @design.exact_mismatch(plans[i]))
}

fn Family.gains(self, batch: Batch, level: Size) -> List<i128> {
  added = Recipes.for_new_ink(@rest.screen_count(), @rest.has_base, @detail, batch.places)
  @survey.gains(level, Mixer.new(@design.job, @rest.inks + [batch.ink], added), batch.places.size)
}
