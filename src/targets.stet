// The artwork's colors, arranged so that neighbors share the work of finding their recipes.
//
// The colors are halved along their widest axis, again and again, down to single blocks. On the way
// down this tree each branch drops the candidates that can't win inside it, so a block is usually
// compared with a few dozen. The answers are those of comparing it with all of them.
import ./candidates { Block, Candidates, Matches, Region, lanes }
import ./color { Coordinate, Lab }

// `weight` says how much of the artwork has this color.
pub data Target { lab: Lab, weight: Size }

// The lanes after the last color repeat it, with a weight of 0.
pub type Targets {
  blocks: List<Block>,
  weights: List<[Size; lanes]>,
  original_position: List<u32>,
  regions: List<Region>,  // by the number of a Branch
}

// The blocks from `start` up to `end`. The root is number 1.
data Branch { number: Size, start: Size, end: Size }

fn Branch.halves(self) -> [Branch; 2] {
  middle = (@start + @end) / 2
  [
    Branch { number: 2 * @number, start: @start, end: middle },
    Branch { number: 2 * @number + 1, start: middle, end: @end },
  ]
}

data Entry { lab: Lab, position: u32 }

pub fn Targets.new(colors: [Target]) -> Targets {
  var entries = List.filled_by(colors.size, i => Entry { lab: colors[i].lab, position: u32(i) })
  block_count = colors.size.ceil_div(lanes)
  var regions = List.filled(2 * block_count, Region { center: [0; 3], radius: [0; 3] })
  arrange(edit entries, Branch { number: 1, start: 0, end: block_count }, edit regions)

  var blocks: List<Block> = List.filled(block_count, [[0; lanes]; 3])
  var weights: List<[Size; lanes]> = List.filled(block_count, [0; lanes])
  for i in 0..block_count * lanes {
    entry = entries[min(i, entries.size - 1)]
    for axis in 0..3 { blocks[i / lanes][axis][i % lanes] = entry.lab[axis] }
    if i < entries.size {
      weights[i / lanes][i % lanes] = colors[entry.position].weight
    }
  }

  Targets { blocks, weights, original_position: entries.map(entry => entry.position), regions }
}

fn arrange(edit entries: [Entry], branch: Branch, edit regions: [Region]) {
  if branch.end - branch.start < 2 { return }

  edit own = entries[branch.start * lanes..min(branch.end * lanes, entries.size)]
  region = region_around(own)
  widest = region.radius.find_max_by(radius => radius) else panic("there are three axes")
  own.sort_by_int(entry => entry.lab[widest])
  regions[branch.number] = region
  for half in branch.halves() { arrange(edit entries, half, edit regions) }
}

fn region_around(entries: [Entry]) -> Region {
  var low = entries[0].lab, high = entries[0].lab
  for entry in entries {
    for axis in 0..3 {
      low[axis] = min(low[axis], entry.lab[axis])
      high[axis] = max(high[axis], entry.lab[axis])
    }
  }

  var region = Region { center: [0; 3], radius: [0; 3] }
  for axis in 0..3 {
    region.radius[axis] = (high[axis] - low[axis] + 1) / 2
    region.center[axis] = low[axis] + region.radius[axis]
  }

  region
}

// Returns the nearest recipe for each color, in the order that the colors were given.
pub fn Targets.nearest_recipes(self, all: Candidates) -> List<u32> {
  var recipes = List.filled(@original_position.size, u32(0))
  @match_all(all, (block, found) => {
    for k, position in @original_position.chunk_up_to(block, lanes) {
      recipes[position] = found.recipe[k]
    }
  })

  recipes
}

// Adds up each color's distance from its nearest recipe, times its weight.
pub fn Targets.total_distance(self, all: Candidates) -> i128 {
  var total: i128 = 0
  @match_all(all, (block, found) => {
    for k in 0..lanes { total += i128(@weights[block][k]) * found.distance[k] }
  })

  total
}

// Narrowing so few candidates costs more than it saves.
const few_candidates = 12

fn Targets.match_all(self, all: Candidates, report: fn(Size, Matches)) {
  var scratch = List.filled(@blocks.size.bit_width(), Candidates.new(0)), marks = List<u32>()
  @match_branch(
    Branch { number: 1, start: 0, end: @blocks.size },
    all,
    edit scratch,
    edit marks,
    report,
  )
}

// `scratch` has room for the candidates at each level below this one.
fn Targets.match_branch(
  self,
  branch: Branch,
  rivals: Candidates,
  edit scratch: [Candidates],
  edit marks: List<u32>,
  report: fn(Size, Matches),
) {
  if branch.end - branch.start < 2 or rivals.size() <= few_candidates {
    for block in branch.start..branch.end { report(block, rivals.nearest(@blocks[block])) }
    return
  }

  // Copying a candidate costs more than testing it again, so wait until enough of them have lost.
  count = rivals.mark_contenders(@regions[branch.number], edit marks)
  if 3 * count > rivals.size() {
    for half in branch.halves() {
      @match_branch(half, rivals, edit scratch, edit marks, report)
    }

    return
  }

  scratch[0].copy_marked(rivals, marks, count)
  for half in branch.halves() {
    @match_branch(half, scratch[0], edit scratch[1..], edit marks, report)
  }
}
