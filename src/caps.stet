// Rules out the candidates that can't be nearest to any color in a box of the tree.
//
// Once each color has some match, a box gets a *cap*: a sloping plane that lies above the distances
// of all its colors. A candidate whose own distance is above the cap everywhere in the box can't
// match or beat any of them. The arithmetic here is in floats, but each cap is raised by more than
// they can be off, so rounding can only keep a candidate and never lose one.
import masks
import ./candidates { Candidate, lanes }
import ./fixed
import ./targets { Block, Boxes, Region }

// The score of each color of a block, with its match so far.
pub type Scores = [i32; lanes]

type Row = [F32; lanes]

// The caps of a node's children. At a color a, the distance on the average shirt is at most
// height + 2 * slope · a.
pub data Caps { slope: [Row; 3], height: Row }

// One box's cap.
pub data Cap { slope: [F32; 3], height: F32 }

// A lane that has no child lets nothing through.
const no_caps = Caps { slope: [[0.0; lanes]; 3], height: [-F32.max_value(); lanes] }

pub fn Caps.of(children: [Cap]) -> Caps {
  var caps = no_caps
  for k, child in children {
    for axis in 0..3 { caps.slope[axis][k] = child.slope[axis] }
    caps.height[k] = child.height
  }

  caps
}

// Returns a bit for each child in which the candidate might match or beat some color's distance.
inline fn Caps.openings(self, boxes: Boxes, candidate: Candidate, per_shirt: F32) -> u16 {
  // Its distance less the slope is a bowl, which is lowest at the box's nearest point to `center`.
  var lowest = [F32(candidate.bias) * per_shirt; lanes]
  for axis in 0..3 {
    for k in 0..lanes {
      center = candidate.mean[axis] + @slope[axis][k]
      raised = if center > boxes.low[axis][k] { center } else { boxes.low[axis][k] }
      at = if raised < boxes.high[axis][k] { raised } else { boxes.high[axis][k] }
      lowest[k] = at.mul_add(center.mul_add(-2.0, at), lowest[k])
    }
  }

  masks.bitmask_x16(k => lowest[k] <= @height[k])
}

// A candidate's openings in one node are a bit for each child. They're kept in rows of this many,
// so that one child's bits can be read all at once.
const row_size = 64

pub type Openings = List<[u16; row_size]>

pub simd fn Caps.find_openings(
  self,
  boxes: Boxes,
  rivals: [Candidate],
  shirts: Size,
  edit found: Openings,
) -> u16 {
  var caps = copy self, own_boxes = copy boxes, any: u16 = 0
  per_shirt = 1.0 / F32(shirts)
  found.clear()
  found.grow_by(rivals.size.ceil_div(row_size), [0; row_size])
  for i, edit row in found {
    for k, rival in rivals[i * row_size..].first_items(row_size) {
      row[k] = caps.openings(own_boxes, rival, per_shirt)
      any |= row[k]
    }
  }

  any
}

// Visits the candidates that have an opening in one child, in order.
pub inline fn each_contender(
  rivals: [Candidate],
  openings: [[u16; row_size]],
  child: masks.Lane16,
  visit: fn(Candidate),
) {
  bit = u16(1) << child
  for i, row in openings {
    var rest = masks.bitmask_x64(k => (row[k] & bit) != 0)
    while rest != 0 {
      visit(rivals[i * row_size + masks.first_set_bit(rest)])
      rest = masks.clear_first_set_bit(rest)
    }
  }
}

pub simd fn count_contenders(openings: [[u16; row_size]], child: masks.Lane16) -> Size {
  var count = 0
  bit = u16(1) << child
  for row in openings {
    count += masks.bitmask_x64(k => (row[k] & bit) != 0).count_ones()
  }

  count
}

pub simd fn copy_contenders(
  rivals: [Candidate],
  openings: [[u16; row_size]],
  child: masks.Lane16,
  edit kept: List<Candidate>,
) {
  each_contender(rivals, openings, child, rival => kept.push(rival))
}

// A color and its distance on the average shirt, in each lane.
data Samples { lab: [Row; 3], distance: Row }

const no_samples = Samples { lab: [[0.0; lanes]; 3], distance: [0.0; lanes] }

inline fn Samples.of(block: Block, scores: Scores, per_shirt: F32) -> Samples {
  var samples = no_samples
  for k in 0..lanes {
    (l, a, b) = (F32(block.lab[0][k]), F32(block.lab[1][k]), F32(block.lab[2][k]))
    (samples.lab[0][k], samples.lab[1][k], samples.lab[2][k]) = (l, a, b)
    samples.distance[k] = F32(scores[k]).mul_add(per_shirt, l.mul_add(l, a.mul_add(a, b * b)))
  }

  samples
}

// How high a plane with this slope has to be to reach one of the samples.
inline fn Samples.height(self, k: masks.Lane16, l: F32, a: F32, b: F32) -> F32 {
  @lab[0][k].mul_add(l, @lab[1][k].mul_add(a, @lab[2][k] * b)).mul_add(-2.0, @distance[k])
}

// The sums here and in `openings` are below 2^24 + 2^12 * (the slopes added up), and each of their
// two dozen roundings is off by at most 2^-24 of that.
inline fn with_margin(height: F32, l: F32, a: F32, b: F32) -> F32 {
  height + 24.0 + (l.abs() + a.abs() + b.abs()) / 128.0
}

// Four perfect shuffles swap the rows and columns.
inline fn transposed(rows: [Row; lanes]) -> [Row; lanes] {
  shuffled(shuffled(shuffled(shuffled(rows))))
}

inline fn shuffled(rows: [Row; lanes]) -> [Row; lanes] {
  var out: [Row; lanes] = [[0.0; lanes]; lanes]
  for i in 0..lanes {
    for k in 0..lanes { out[i][k] = rows[i / 2 + k % 2 * 8][i % 2 * 8 + k / 2] }
  }

  out
}

// Any slope gives right answers, and a steeper one than this is no use.
const max_slope: F32 = 2048.0

// Fits a plane to each child's samples by least squares, and returns caps over those samples, and
// each child's average sample.
simd fn fit_node(children: [Samples; lanes]) -> (Caps, Samples) {
  var points = [no_samples; lanes]
  for axis in 0..3 {
    rows = transposed(fixed.map(children, child => child.lab[axis]))
    for i in 0..lanes { points[i].lab[axis] = rows[i] }
  }

  distances = transposed(fixed.map(children, child => child.distance))
  for i in 0..lanes { points[i].distance = distances[i] }

  var mean = no_samples
  for point in points {
    for k in 0..lanes {
      for axis in 0..3 { mean.lab[axis][k] += point.lab[axis][k] / 16.0 }
      mean.distance[k] += point.distance[k] / 16.0
    }
  }

  // The diagonal starts above 0, so that colors in a line or a plane still have one best fit.
  var ll = [F32(4.0); lanes], aa = [F32(4.0); lanes], bb = [F32(4.0); lanes]
  var la = [F32(0.0); lanes], lb = [F32(0.0); lanes], ab = [F32(0.0); lanes]
  var ld = [F32(0.0); lanes], ad = [F32(0.0); lanes], bd = [F32(0.0); lanes]
  for point in points {
    for k in 0..lanes {
      l = point.lab[0][k] - mean.lab[0][k]
      a = point.lab[1][k] - mean.lab[1][k]
      b = point.lab[2][k] - mean.lab[2][k]
      d = point.distance[k] - mean.distance[k]
      (ll[k], aa[k], bb[k]) = (l.mul_add(l, ll[k]), a.mul_add(a, aa[k]), b.mul_add(b, bb[k]))
      (la[k], lb[k], ab[k]) = (l.mul_add(a, la[k]), l.mul_add(b, lb[k]), a.mul_add(b, ab[k]))
      (ld[k], ad[k], bd[k]) = (l.mul_add(d, ld[k]), a.mul_add(d, ad[k]), b.mul_add(d, bd[k]))
    }
  }

  var caps = no_caps
  for k in 0..lanes {
    (xx, yy) = (aa[k] * bb[k] - ab[k] * ab[k], ll[k] * bb[k] - lb[k] * lb[k])
    (zz, xy) = (ll[k] * aa[k] - la[k] * la[k], lb[k] * ab[k] - la[k] * bb[k])
    (xz, yz) = (la[k] * ab[k] - lb[k] * aa[k], la[k] * lb[k] - ll[k] * ab[k])
    scale = 0.5 / (ll[k] * xx + la[k] * xy + lb[k] * xz)
    caps.slope[0][k] = usable((xx * ld[k] + xy * ad[k] + xz * bd[k]) * scale)
    caps.slope[1][k] = usable((xy * ld[k] + yy * ad[k] + yz * bd[k]) * scale)
    caps.slope[2][k] = usable((xz * ld[k] + yz * ad[k] + zz * bd[k]) * scale)
  }

  for point in points {
    for k in 0..lanes {
      height = point.height(k, caps.slope[0][k], caps.slope[1][k], caps.slope[2][k])
      caps.height[k] = if height > caps.height[k] { height } else { caps.height[k] }
    }
  }

  for k in 0..lanes {
    caps.height[k] =
      with_margin(caps.height[k], caps.slope[0][k], caps.slope[1][k], caps.slope[2][k])
  }

  (caps, mean)
}

// A fit that has lost its precision, or isn't a number, is replaced by a level cap.
inline fn usable(slope: F32) -> F32 {
  if slope.abs() <= max_slope { slope } else { 0.0 }
}

// Returns the height at which a plane clears all the colors of some blocks.
simd fn height_over(blocks: [Block], scores: [Scores], per_shirt: F32, slope: [F32; 3]) -> F32 {
  require blocks.size == scores.size

  var highest = no_caps.height
  for i, block in blocks {
    samples = Samples.of(block, scores[i], per_shirt)
    for k in 0..lanes {
      height = samples.height(k, slope[0], slope[1], slope[2])
      highest[k] = if height > highest[k] { height } else { highest[k] }
    }
  }

  var top = highest[0]
  for height in highest {
    top = if height > top { height } else { top }
  }

  with_margin(top, slope[0], slope[1], slope[2])
}

simd fn fit_blocks(blocks: [Block], scores: [Scores], per_shirt: F32) -> (Caps, Samples) {
  var children = [no_samples; lanes]
  for k, edit child in children {
    own = min(k, blocks.size - 1)
    child = Samples.of(blocks[own], scores[own], per_shirt)
  }

  var (caps, mean) = fit_node(children)
  for k in blocks.size..lanes { caps.height[k] = no_caps.height[k] }
  (caps, mean)
}

// The caps for each node of a region's tiers, and the one over all of it.
pub data RegionCaps { tiers: List<List<Caps>>, whole: Cap }

pub fn RegionCaps.fit(region: Region, scores: [Scores], shirts: Size) -> RegionCaps {
  per_shirt = 1.0 / F32(shirts)
  var tiers: List<List<Caps>> = [[]], means = List<Samples>()
  for node in 0..region.tiers[0].size {
    (caps, mean) =
      fit_blocks(region.blocks.chunk_up_to(node, lanes), scores.chunk_up_to(node, lanes), per_shirt)
    tiers[0].push(caps)
    means.push(mean)
  }

  // Higher up, a slope is fitted to the averages from below, but it has to clear every color.
  var span = lanes
  loop {
    var children = List<Cap>(), averages = List<Samples>()
    for group in means.chunks(lanes) {
      var padded = [no_samples; lanes]
      for k, edit child in padded { child = group[min(k, group.size - 1)] }
      (fitted, mean) = fit_node(padded)
      averages.push(mean)
      for k in 0..group.size {
        (slope, child) = (fixed.map(fitted.slope, row => row[k]), children.size)
        (blocks, own) = (region.blocks.chunk_up_to(child, span), scores.chunk_up_to(child, span))
        children.push(Cap { slope, height: height_over(blocks, own, per_shirt, slope) })
      }
    }

    if children.size == 1 { return RegionCaps { tiers, whole: children[0] } }
    tiers.push(children.chunks(lanes).map(Caps.of))
    (means, span) = (averages, span * lanes)
  }
}

// The candidates that reach a node, and their openings in its children.
data Arrivals { rivals: List<Candidate> = [], openings: Openings = [] }

// Takes candidates down a region's tree, and passes each node of tier 0 those that reach it, along
// with their openings in its blocks. `rivals` are those that have an opening in the whole region.
pub fn RegionCaps.descend(
  self,
  region: Region,
  take rivals: List<Candidate>,
  shirts: Size,
  arrive: fn(Size, [Candidate], Openings, u16),
) {
  var path = List.filled(@tiers.size, Arrivals {})
  path[path.size - 1].rivals = rivals
  @descend_from(region, 0, edit path, shirts, arrive)
}

// The node's own tier is the last of `path`.
fn RegionCaps.descend_from(
  self,
  region: Region,
  node: Size,
  edit path: [Arrivals],
  shirts: Size,
  arrive: fn(Size, [Candidate], Openings, u16),
) {
  tier = path.size - 1
  path.edit_split(tier, (edit below, edit own) => {
    edit here = own[0]
    boxes = region.tiers[tier][node]
    open = @tiers[tier][node].find_openings(boxes, here.rivals, shirts, edit here.openings)
    if tier == 0 { return arrive(node, here.rivals, here.openings, open) }

    each_child(open, child => {
      below[tier - 1].rivals.clear()
      copy_contenders(here.rivals, here.openings, child, edit below[tier - 1].rivals)
      @descend_from(region, node * lanes + child, edit below, shirts, arrive)
    })
  })
}

pub inline fn each_child(children: u16, visit: fn(masks.Lane16)) {
  var rest = children
  while rest != 0 {
    visit(rest.trailing_zeros())
    rest &= rest - 1
  }
}
