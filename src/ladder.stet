// The artwork's colors at several levels of detail. A coarse level is quick to match, and gives a
// bound that rules out most plans. Its matches also give the next level a good start.
import parallel
import ./candidates { Candidate }
import ./matches { Matches }
import ./sketch { Sketch }
import ./targets { Place, Target, Targets }

// `spread` is that of all the sketches between the artwork and this level. `guides` has a nearby
// block of the next coarser level, for each block of each region.
data Level { targets: Targets, spread: i128, guides: List<List<Place>> = [] }

// The coarsest level is first, and the last has the artwork's own colors.
pub type Ladder { levels: List<Level>, shirts: Size }

// Each sketch is to have this many times fewer colors than the level that it's made from.
const shrinkage = 10

// `fewest` is the smallest sketch that's worth making.
pub fn Ladder.new(colors: [Target], shirts: Size, fewest: Size) -> Ladder {
  (own, sketched) = parallel.both_complete(
    () => Targets.new(colors),
    () => sketches(colors, colors.size, 0, fewest),
  )
  var levels = sketched
  levels.push(Level { targets: own, spread: 0 })
  for i in 1..levels.size {
    levels[i].guides = parallel.map(levels[i].targets.regions, region => {
      levels[i - 1].targets.places_near(region)
    })
  }

  Ladder { levels, shirts }
}

fn sketches(colors: [Target], size: Size, spread: i128, fewest: Size) -> List<Level> {
  wanted = size / shrinkage
  if wanted < fewest { return [] }

  sketch = Sketch.of(colors, wanted)
  var levels = sketches(sketch.colors, wanted, spread + sketch.spread, fewest)
  levels.push(Level { targets: Targets.new(sketch.colors), spread: spread + sketch.spread })
  levels
}

// The level at which a bound is the total distance itself.
pub fn Ladder.exact_level(self) -> Size { @levels.size - 1 }

// Roughly how far a level's bound is below the total distance.
pub fn Ladder.slack(self, level: Size) -> i128 { @levels[level].spread * @shirts }

// Some candidates' matches, on as many levels as have been asked for.
pub type Survey { ladder: read Ladder, rivals: List<Candidate>, found: List<Matches> }

// Each candidate's label has to be its position in the list.
pub fn Survey.new(ladder: Ladder, take rivals: List<Candidate>) -> Survey {
  Survey { ladder, rivals, found: [] }
}

pub fn Survey.reach(edit self, level: Size) {
  while @found.size <= level {
    own = @ladder.levels[@found.size]
    if @found.last() is some(coarser) {
      var matches = Matches.guided(own.targets, own.guides, coarser, @rivals)
      matches.add(@rivals)
      @found.push(matches)
    } else {
      @found.push(Matches.among(own.targets, @ladder.shirts, @rivals))
    }
  }
}

// Returns a total distance that the artwork's colors can't be below.
pub fn Survey.bound(edit self, level: Size) -> i128 {
  @reach(level)
  @found[level].total_distance() - @ladder.slack(level)
}

// Gets a level ready for `gains`.
pub fn Survey.prepare(edit self, level: Size) {
  @reach(level)
  @found[level].lower_caps()
}

// Returns how much a level's bound would fall with each of `sets` sets of new candidates. A label
// has a bit for each set that its candidate is in.
pub fn Survey.gains(self, level: Size, rivals: [Candidate], sets: Size) -> List<i128> {
  if sets == 1 { return @found[level].gains<1>(rivals).list() }
  if sets <= 4 { return @found[level].gains<4>(rivals)[..sets].list() }
  @found[level].gains<8>(rivals)[..sets].list()
}

// Returns the label of the match for each of the artwork's `count` colors.
pub fn Survey.winners(edit self, count: Size) -> List<u32> {
  @reach(@ladder.exact_level())
  @found[@ladder.exact_level()].winners(count)
}
