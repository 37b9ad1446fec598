// Measures drafts that each add one ink to the same smaller draft. That draft's matches are found
// once, and then only the recipes that have the new ink are mixed, and few of those get past its
// caps.
import parallel
import ./design { Design, Mismatch }
import ./job { InkId }
import ./matches { Matches }
import ./mixer { Mixer, shares }
import ./press { Draft }
import ./recipes { Detail, Recipes, max_places }
import ./sieve { Sieve }
import ./survey { Survey }

// `guess` is roughly the mismatch of the `rest` by itself.
pub type Family {
  design: read Design,
  rest: read Draft,
  detail: Detail,
  survey: Survey,
  steps: Map<Size, Step>,
  pub readonly guess: Mismatch,
}

// The rest's matches on one level, with the caps brought down to them.
data Step { matches: Matches, total: i128, sieve: Sieve = Sieve.open() }

fn Step.new(edit survey: Survey, level: Size) -> Step {
  var matches = survey.find(level)
  matches.lower_caps()
  Step { total: matches.total_distance(), matches }
}

pub fn Family.new(design: Design, rest: Draft, detail: Detail) -> Family {
  var survey = design.survey(rest, detail)
  step = Step.new(edit survey, 0)
  Family {
    design,
    rest,
    detail,
    survey,
    guess: step.total + design.exact_mismatch(rest),
    steps: Map.of_pairs([(0, step)]),
  }
}

pub fn Family.is_prepared(self, level: Size) -> Bool { @steps.has(level) }

// A draft, and roughly what its mismatch is expected to be. That only changes the speed.
pub data Member { draft: Draft, guess: Mismatch }

// One ink at several places in the order. It `is_far` if they're all far better than the rest.
data Batch { ink: InkId, places: List<Size> = [], is_far: Bool = true }

fn Family.batches(self, members: [Member]) -> List<Batch> {
  var batches = List<Batch>()
  for member in members {
    place = member.draft.inks.common_prefix(@rest.inks).size
    ink = member.draft.inks[place]
    if not (batches.last() is some(last) and last.ink == ink and last.places.size < max_places) {
      batches.push(Batch { ink })
    }

    edit batch = batches[batches.size - 1]
    batch.places.push(place)
    batch.is_far = batch.is_far and member.guess < @guess / 2
  }

  batches
}

// Returns what `Design.bound` would for each draft.
pub fn Family.bounds(edit self, members: [Member], level: Size) -> List<Mismatch> {
  batches = @batches(members)
  if not @is_prepared(level) { @steps[level] = Step.new(edit @survey, level) }
  if edit @steps.get(level) is some(own) and own.sieve.is_open() {
    own.sieve = own.matches.sieve(batches.size * @survey.size() / 2)
  }

  step = @steps.get(level) else panic("the level is prepared")
  gains = parallel
    .map(batches, batch => {
      count = batch.places.size
      if count == 1 { return @gains<1>(batch, step).list() }
      if count <= 4 {
        @gains<4>(batch, step)[..count].list()
      } else {
        @gains<8>(batch, step)[..count].list()
      }
    })
    .flatten()

  without = step.total - @design.ladder.slack(level)
  List.filled_by(members.size, i => without - gains[i] + @design.exact_mismatch(members[i].draft))
}

fn Family.gains<n>(self, batch: Batch, step: Step) -> [i128; n] {
  (inks, screens) = (@rest.inks + [batch.ink], @rest.screen_count())
  mixer = Mixer.new(
    @design.job,
    inks,
    Recipes.for_new_ink(screens, @rest.has_base, @detail, batch.places),
  )
  if not batch.is_far {
    made = mixer.candidates(step.sieve)
    return step.matches.gains<n>(made.map(list => list[..]), none)
  }

  scouts = if @rest.has_base {
    above = Recipes.for_new_ink(screens - 1, false, @detail, batch.places.map(place => place - 1))
    Mixer.on_solid_base(@design.job, inks, above).candidates(step.sieve)
  } else {
    mixer.candidates(step.sieve, 0, shares / 4)
  }

  forecast = step.matches.forecast<n>(scouts.map(list => list[..]), mixer.size)
  made = mixer.candidates(if forecast.sieve.is_open() { step.sieve } else { forecast.sieve })
  step.matches.gains<n>(made.map(list => list[..]), forecast)
}
