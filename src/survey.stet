// Matches a plan's recipes with any level of the ladder.
//
// How fast a level goes depends on how close its seeds are. So a sample of *scouts* is first taken
// down the coarser levels, each of which seeds the next.
import ./candidates { Candidate }
import ./ladder { Ladder }
import ./matches { Matches, in_lists }
import ./mixer { Mixer, shares }
import ./sieve { Sieve }

// `scouted` has the scouts' matches on the levels that have been needed so far.
pub type Survey {
  ladder: read Ladder,
  mixer: Mixer,
  scouts: List<Candidate>,
  scouted: List<Matches> = [],
}

// How many recipes are enough for scouts, and how many are mixed in the first round and later ones.
const most_scouts = 40_000
const first_round = 300_000
const later_round = 1_500_000

// The scouts have to be among the mixer's recipes.
pub fn Survey.new(ladder: Ladder, take mixer: Mixer, scouts: Mixer) -> Survey {
  from ladder

  // Seeds are looked up by their labels, so those have to be their positions.
  var pool = scouts.candidates(Sieve.open(), 0, scouts.shares_for(most_scouts)).flatten()
  for i, edit scout in pool { scout.label = u32(i) }
  Survey { ladder, mixer, scouts: pool }
}

pub fn Survey.size(self) -> Size { @mixer.size }

fn Survey.seeded(self, level: Size) -> Matches {
  own = @ladder.levels[level]
  if level == 0 { return Matches.sampled(own.targets, @ladder.shirts, @scouts) }
  Matches.guided(own.targets, own.guides, @scouted[level - 1], @scouts)
}

// Finds one level's matches.
pub fn Survey.find(edit self, level: Size) -> Matches {
  while @scouted.size < level {
    var coarse = @seeded(@scouted.size)
    coarse.add(in_lists(@scouts))
    @scouted.push(coarse)
  }

  // The recipes go in rounds, so they're never all in memory, and each tightens the sieve.
  var found = @seeded(level)
  var sieve = found.sieve(@size()), start = 0, next_fit = 0
  while start < shares {
    count = min(2 * start + @mixer.shares_for(first_round), @mixer.shares_for(later_round))
    end = min(start + count, shares)
    made = @mixer.candidates(sieve, start, end)
    found.add(made.map(list => list[..]))
    start = end
    if next_fit <= start < shares {
      found.lower_caps()
      (sieve, next_fit) = (found.sieve(@size() * (shares - start) / shares), 3 * start)
    }
  }

  found
}
