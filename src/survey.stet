// Matches a plan's recipes with the levels of the ladder, each seeded from the one before.
import ./candidates { Candidate }
import ./ladder { Ladder }
import ./matches { Matches, in_lists }
import ./mixer { Mixer, shares }
import ./sieve { Sieve }

// Gives a level a start from the matches of the one before, if there is one.
fn seeded(ladder: Ladder, level: Size, coarser: read Matches?, rivals: [Candidate]) -> Matches {
  from ladder

  own = ladder.levels[level]
  if coarser is some(before) {
    return Matches.guided(own.targets, own.guides, before, rivals)
  }

  Matches.sampled(own.targets, ladder.shirts, rivals)
}

// Seeds are looked up by their labels, so those have to be their positions.
fn pool_of(lists: [List<Candidate>]) -> List<Candidate> {
  var pool = lists.flatten()
  for i, edit rival in pool { rival.label = u32(i) }
  pool
}

// How many recipes are enough for a good start, and how many are mixed at a time after that.
const sample_size = 30_000
const round_size = 1_500_000

// Finds one level's matches among `size` recipes. The coarser levels only see a sample of them. The
// rest go in rounds, so they're never all in memory, and each round tightens the sieve for the
// next.
pub fn once(ladder: Ladder, level: Size, mixer: Mixer, size: Size) -> Matches {
  from ladder

  sampled = min(shares, (shares * sample_size).ceil_div(size))
  pool = pool_of(mixer.candidates(Sieve.open(), 0, sampled))
  var found = seeded(ladder, 0, none, pool)
  for finer in 1..=level {
    found.add(in_lists(pool))
    found = seeded(ladder, finer, found, pool)
  }

  if sampled == shares {
    found.add(in_lists(pool))
    return found
  }

  var start = 0, sieve = found.sieve(size / 8), next_fit = 4 * sampled
  while start < shares {
    end = min(shares, start + min(7 * max(start, sampled), (shares * round_size).ceil_div(size)))
    lists = mixer.candidates(sieve, start, end)
    found.add(lists.map(list => list[..]))
    start = end
    if next_fit <= start < shares {
      found.lower_caps()
      (sieve, next_fit) = (found.sieve(size * (shares - start) / shares), 4 * start)
    }
  }

  found
}

// One plan's matches on as many levels as have been asked for, to try new recipes against.
pub type Survey { ladder: read Ladder, pool: List<Candidate>, steps: List<Step> }

// `bound` is none until the step has been prepared.
data Step { matches: Matches, bound: i128? = none, sieve: Sieve = Sieve.open() }

pub fn Survey.new(ladder: Ladder, mixer: Mixer) -> Survey {
  from ladder

  Survey { ladder, pool: mixer.candidates(Sieve.open()).flatten(), steps: [] }
}

pub fn Survey.size(self) -> Size { @pool.size }

pub fn Survey.is_prepared(self, level: Size) -> Bool { @steps.get(level)?.bound is not none }

// Gets a level ready to try about this many new recipes, and returns a total distance that the
// artwork's colors can't be below without them.
pub fn Survey.prepare(edit self, level: Size, recipes: Size) -> i128 {
  while @steps.size <= level {
    var matches = seeded(@ladder, @steps.size, @steps.last()?.matches, @pool)
    matches.add(in_lists(@pool))
    @steps.push(Step { matches })
  }

  edit step = @steps[level]
  if step.bound is none { step.matches.lower_caps() }
  if step.sieve.is_open() { step.sieve = step.matches.sieve(recipes) }
  bound = step.bound else (step.matches.total_distance() - @ladder.slack(level))
  step.bound = bound
  bound
}

// Returns how much a prepared level's bound would fall with each of `sets` sets of new recipes. A
// label has a bit for each set that its recipe is in.
pub fn Survey.gains(self, level: Size, mixer: Mixer, sets: Size) -> List<i128> {
  step = @steps[level]
  made = mixer.candidates(step.sieve)
  lists = made.map(list => list[..])
  if sets == 1 { return step.matches.gains<1>(lists).list() }
  if sets <= 4 { return step.matches.gains<4>(lists)[..sets].list() }
  step.matches.gains<8>(lists)[..sets].list()
}
