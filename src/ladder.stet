// The artwork's colors at several levels of detail. A coarse level is quick to match, and gives a
// bound that rules out most plans. Its matches also give the next level a good start.
import parallel
import ./sketch { Sketch }
import ./targets { Place, Target, Targets }

// `spread` is that of all the sketches between the artwork and this level. `guides` has a nearby
// block of the next coarser level, for each block of each region.
pub data Level { targets: Frozen<Targets>, spread: i128, guides: List<List<Place>> = [] }

// The coarsest level is first, and the last has the artwork's own colors.
pub type Ladder { pub readonly levels: List<Level>, pub readonly shirts: Size }

// Each sketch is to have this many times fewer colors than the level that it's made from.
const shrinkage = 10

// `fewest` is the smallest sketch that's worth making.
pub fn Ladder.new(colors: [Target], shirts: Size, fewest: Size) -> Ladder {
  (own, sketched) = parallel.both_complete(
    () => Targets.new(colors),
    () => sketches(colors, colors.size, 0, fewest),
  )
  var levels = sketched
  levels.push(Level { targets: Frozen.of(own), spread: 0 })
  for i in 1..levels.size { levels[i].guides = levels[i].guides_to(levels[i - 1]) }
  Ladder { levels, shirts }
}

fn Level.guides_to(self, coarser: Level) -> List<List<Place>> {
  parallel.map(@targets.regions, region => coarser.targets.places_near(region))
}

const tiny = 64

// Returns the ladder with one more level, that's about as coarse as a sketch can be.
pub fn Ladder.with_tiny_sketch(self) -> Ladder {
  var levels = copy @levels
  colors = levels[0].targets.colors()
  sketch = Sketch.of(colors, tiny)

  // Weights are rounded down, which can leave nothing of a few faint colors.
  if 0 < sketch.colors.count(corner => corner.weight > 0) < colors.size / 2 {
    added = Level {
      targets: Frozen.of(Targets.new(sketch.colors)),
      spread: levels[0].spread + sketch.spread,
    }

    levels[0].guides = levels[0].guides_to(added)
    levels.insert(0, added)
  }

  Ladder { levels, shirts: @shirts }
}

fn sketches(colors: [Target], size: Size, spread: i128, fewest: Size) -> List<Level> {
  wanted = size / shrinkage
  if wanted < fewest { return [] }

  sketch = Sketch.of(colors, wanted)
  var levels = sketches(sketch.colors, wanted, spread + sketch.spread, fewest)
  levels.push(Level {
    targets: Frozen.of(Targets.new(sketch.colors)),
    spread: spread + sketch.spread,
  })

  levels
}

// The level at which a bound is the total distance itself.
pub fn Ladder.exact_level(self) -> Size { @levels.size - 1 }

// Roughly how far a level's bound is below the total distance.
pub fn Ladder.slack(self, level: Size) -> i128 { @levels[level].spread * @shirts }
