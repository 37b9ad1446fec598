// Rules out the candidates that can't be nearest to any color in a box of the tree.
//
// Once each color has some match, a box gets a *cap*: a sloping plane that lies above the distances
// of all its colors. A candidate whose own distance is above the cap everywhere in the box can't
// match or beat any of them. The arithmetic here is in floats, but each cap is raised by more than
// they can be off, so rounding can only keep a candidate and never lose one.
part proofs/caps

import masks
import ./candidates { Candidate, is_among, is_in_range, lanes }
import ./color { Coordinate, Lab }
import ./fixed
import ./targets { Block, Boxes, Region, ancestor }

// The score of each color of a block, with its match so far.
pub type Scores = [i32; lanes]

type Row = [F32; lanes]

// The caps of a node's children. At a color a, the distance on the average shirt is at most
// height + 2 * slope · a.
pub data Caps { slope: [Row; 3], height: Row }

// One box's cap.
pub data Cap { slope: [F32; 3], height: F32 }

// The cap is above a color's distance with this score or any lower one, and leaves room for the
// rounding in `openings`.
pub spec fn Cap.covers(self, lab: Lab, score: i32, per_shirt: F32) -> Bool {
  opaque

  every own: i32 {
    if own <= score and is_in_range(own, per_shirt) {
      is_usable(@slope) and F64(@height) >= reach(@slope, lab, own, per_shirt) + 11.0
    }
  }
}

pub spec fn Cap.covers_block(self, block: Block, scores: Scores, per_shirt: F32) -> Bool {
  every k in 0..lanes { @covers(block.color(k), scores[k], per_shirt) }
}

pub spec fn Caps.child(self, k: Int) -> Cap {
  require 0 <= k < lanes

  Cap { slope: [@slope[0][k], @slope[1][k], @slope[2][k]], height: @height[k] }
}

// The candidate might win some color that's in one child's box and under its cap.
pub spec fn Caps.must_admit(
  self,
  boxes: Boxes,
  child: Int,
  rival: Candidate,
  per_shirt: F32,
) -> Bool {
  any lab: Lab {
    any held: i32 {
      boxes.has(child, lab)
        and @child(child).covers(lab, held, per_shirt)
        and is_contender(rival, lab, held, per_shirt)
    }
  }
}

// The candidate is at least as near to a color as the match that it has.
pub spec fn is_contender(rival: Candidate, lab: Lab, held: i32, per_shirt: F32) -> Bool {
  rival.score(lab[0], lab[1], lab[2]) <= held and rival.is_for(per_shirt)
}

// A lane that has no child lets nothing through.
const no_caps = Caps { slope: [[0.0; lanes]; 3], height: [-F32.max_value(); lanes] }

pub fn Caps.of(children: [Cap]) -> Caps {
  claim every k, child in children { k < lanes and identical(result.child(k), child) }

  var caps = no_caps
  for k, child in children {
    for axis in 0..3 { caps.slope[axis][k] = child.slope[axis] }
    caps.height[k] = child.height
  }

  caps
}

// Returns a bit for each child in which the candidate might match or beat some color's distance.
inline fn Caps.openings(self, boxes: Boxes, candidate: Candidate, per_shirt: F32) -> u16 {
  claim every k in 0..lanes {
    if @must_admit(boxes, k, candidate, per_shirt) { has_bit(result, k) }
  }

  // Its distance less the slope is a bowl, which is lowest at the box's nearest point to `center`.
  var lowest = [F32(candidate.bias) * per_shirt; lanes]
  for axis in 0..3 {
    for k in 0..lanes {
      center = candidate.mean[axis] + @slope[axis][k]
      lowest[k] = lower(lowest[k], center, boxes.low[axis][k], boxes.high[axis][k])
    }
  }

  prove every k in 0..lanes {
    identical(
      lowest[k],
      lowest_point(@child(k), column(boxes.low, k), column(boxes.high, k), candidate, per_shirt),
    )
  }

  prove every k in 0..lanes {
    every lab: Lab {
      every held: i32 {
        if boxes.has(k, lab)
            and @child(k).covers(lab, held, per_shirt)
            and is_contender(candidate, lab, held, per_shirt) {
          lowest[k] <= @height[k]
        }
      }
    }
  } by {
    contender_is_open(
      @child(k),
      column(boxes.low, k),
      column(boxes.high, k),
      candidate,
      lab,
      held,
      per_shirt,
    )
  }

  masks.bitmask_x16(k => lowest[k] <= @height[k])
}

// Adds one axis's part of the bowl, at its lowest point in the box.
inline fn lower(lowest: F32, center: F32, low: F32, high: F32) -> F32 {
  at = nearest_to(center, low, high)
  at.mul_add(center.mul_add(-2.0, at), lowest)
}

inline fn nearest_to(center: F32, low: F32, high: F32) -> F32 {
  raised = if center > low { center } else { low }
  if raised < high { raised } else { high }
}

// A candidate's openings in one node are a bit for each child. They're kept in rows of this many,
// so that one child's bits can be read all at once.
const row_size = 64

pub type Openings = List<[u16; row_size]>

pub spec fn is_open(openings: [[u16; row_size]], rival: Int, child: Int) -> Bool {
  rival >= 0
    and 0 <= child < lanes
    and openings.get(rival / row_size) is some(row)
    and has_bit(row[rival % row_size], child)
}

// Returns a bit for each child in which some candidate has an opening.
pub simd fn Caps.find_openings(
  self,
  boxes: Boxes,
  rivals: [Candidate],
  shirts: Size,
  edit found: Openings,
) -> u16 {
  claim every i, rival in rivals {
    every k in 0..lanes {
      if @must_admit(boxes, k, rival, 1.0 / F32(shirts)) {
        is_open(found, i, k) and has_bit(result, k)
      }
    }
  }

  var caps = copy self, own_boxes = copy boxes, open: u16 = 0
  per_shirt = 1.0 / F32(shirts)
  found.clear()
  found.grow_by(rivals.size.ceil_div(row_size), [0; row_size])
  for i, edit row in found {
    invariant every at in 0..min(i * row_size, rivals.size) {
      every child in 0..lanes {
        if @must_admit(boxes, child, rivals[at], per_shirt) {
          is_open(found, at, child) and has_bit(open, child)
        }
      }
    }

    spec earlier = open
    for k, rival in rivals[i * row_size..].first_items(row_size) {
      invariant every child in 0..lanes {
        if has_bit(earlier, child) { has_bit(open, child) }
      }

      invariant every at in 0..k {
        every child in 0..lanes {
          if @must_admit(boxes, child, rivals[i * row_size + at], per_shirt) {
            has_bit(row[at], child) and has_bit(open, child)
          }
        }
      }

      row[k] = caps.openings(own_boxes, rival, per_shirt)
      open |= row[k]
    }
  }

  open
}

// The candidate is one of those that have an opening in this child.
pub spec fn enters(
  rivals: [Candidate],
  openings: [[u16; row_size]],
  child: Int,
  rival: Candidate,
) -> Bool {
  any i, own in rivals { identical(own, rival) and is_open(openings, i, child) }
}

// The positions of the candidates that have an opening in one child, in order. `rest` has those
// that are left of the row before `row`.
pub type Contenders {
  openings: [[u16; row_size]],
  child: masks.Lane16,
  row: Size = 0,
  rest: u64 = 0,
}
  claim @rest == 0 or @row > 0

pub spec fn Contenders.has(self, i: Int) -> Bool {
  if i < 0 { return false }
  if i / row_size >= @row { return is_open(@openings, i, @child) }
  i / row_size == @row - 1 and has_bit(@rest, i % row_size)
}

pub inline fn Contenders.new(openings: [[u16; row_size]], child: masks.Lane16) -> Contenders {
  claim every i: Int { result.has(i) == is_open(openings, i, child) }

  Contenders { openings, child }
}

pub inline fn Contenders.next(edit self) -> Int? {
  claim if result is some(i) { (old self).has(i) }
  claim every i: Int { @has(i) == ((old self).has(i) and result != i) }
  claim if result is none {
    every i: Int { not @has(i) }
  }

  bit = u16(1) << @child
  while @rest == 0 {
    if @row >= @openings.size { return none }
    row = @openings[@row]
    @rest = masks.bitmask_x64(k => (row[k] & bit) != 0)
    @row += 1
  }

  k = masks.first_set_bit(@rest)
  @rest = masks.clear_first_set_bit(@rest)
  (@row - 1) * row_size + k
}

pub simd fn count_contenders(openings: [[u16; row_size]], child: masks.Lane16) -> Size {
  var count = 0
  bit = u16(1) << child
  for row in openings {
    count += masks.bitmask_x64(k => (row[k] & bit) != 0).count_ones()
  }

  count
}

pub simd fn copy_contenders(
  rivals: [Candidate],
  openings: [[u16; row_size]],
  child: masks.Lane16,
  edit kept: List<Candidate>,
) {
  claim every rival: Candidate {
    is_among(rival, kept) == (is_among(rival, old kept) or enters(rivals, openings, child, rival))
  }

  var left = Contenders(openings, child)
  while left.next() is some(i) {
    invariant every at: Int {
      if left.has(at) { is_open(openings, at, child) }
    }

    invariant every at, rival in rivals {
      if is_open(openings, at, child) { left.has(at) or is_among(rival, kept) }
    }

    kept.push(rivals[i])
  }
}

// A color and its distance on the average shirt, in each lane.
data Samples { lab: [Row; 3], distance: Row }

const no_samples = Samples { lab: [[0.0; lanes]; 3], distance: [0.0; lanes] }

inline fn Samples.of(block: Block, scores: Scores, per_shirt: F32) -> Samples {
  claim are_samples_of(result, block, scores, per_shirt)

  var samples = no_samples
  for k in 0..lanes {
    (l, a, b) = (F32(block.lab[0][k]), F32(block.lab[1][k]), F32(block.lab[2][k]))
    (samples.lab[0][k], samples.lab[1][k], samples.lab[2][k]) = (l, a, b)
    samples.distance[k] = distance_at(l, a, b, scores[k], per_shirt)
  }

  samples
}

inline fn distance_at(l: F32, a: F32, b: F32, score: i32, per_shirt: F32) -> F32 {
  F32(score).mul_add(per_shirt, l.mul_add(l, a.mul_add(a, b * b)))
}

// How high a plane with this slope has to be to reach one of the samples.
inline fn Samples.height(self, k: masks.Lane16, l: F32, a: F32, b: F32) -> F32 {
  height_at(@lab[0][k], @lab[1][k], @lab[2][k], @distance[k], l, a, b)
}

inline fn height_at(l: F32, a: F32, b: F32, distance: F32, sl: F32, sa: F32, sb: F32) -> F32 {
  l.mul_add(sl, a.mul_add(sa, b * sb)).mul_add(-2.0, distance)
}

// This is more than the floats here and in `openings` can be off by, as proofs/caps.stet shows.
inline fn with_margin(height: F32, l: F32, a: F32, b: F32) -> F32 {
  height + 24.0 + (l.abs() + a.abs() + b.abs()) / 128.0
}

// Returns the first sample of each child, then the second, and so on.
inline fn by_position(children: [Samples; lanes]) -> [Samples; lanes] {
  claim every i in 0..lanes {
    every k in 0..lanes {
      identical(result[i].distance[k], children[k].distance[i])
        and every axis in 0..3 { identical(result[i].lab[axis][k], children[k].lab[axis][i]) }
    }
  }

  l = transposed(fixed.map(children, child => child.lab[0]))
  a = transposed(fixed.map(children, child => child.lab[1]))
  b = transposed(fixed.map(children, child => child.lab[2]))
  distances = transposed(fixed.map(children, child => child.distance))
  var points = [no_samples; lanes]
  for i in 0..lanes {
    points[i] = Samples { lab: [l[i], a[i], b[i]], distance: distances[i] }
  }

  points
}

// Four perfect shuffles swap the rows and columns.
inline fn transposed(rows: [Row; lanes]) -> [Row; lanes] {
  claim every i in 0..lanes {
    every k in 0..lanes { identical(result[i][k], rows[k][i]) }
  }

  shuffled(shuffled(shuffled(shuffled(rows))))
}

inline fn shuffled(rows: [Row; lanes]) -> [Row; lanes] {
  claim every i in 0..lanes {
    every k in 0..lanes {
      identical(result[i][k], rows[i / 2 + k % 2 * 8][i % 2 * 8 + k / 2])
    }
  }

  var out: [Row; lanes] = [[0.0; lanes]; lanes]
  for i in 0..lanes {
    for k in 0..lanes { out[i][k] = rows[i / 2 + k % 2 * 8][i % 2 * 8 + k / 2] }
  }

  out
}

// Any slope gives right answers, and a steeper one than this is no use.
const max_slope: F32 = 2048.0

// Fits a plane to each child's samples by least squares, and returns caps over those samples, and
// each child's average sample.
simd fn fit_node(children: [Samples; lanes]) -> (Caps, Samples) {
  claim every k, child in children { clears(result.0.child(k), child) }

  points = by_position(children)
  var mean = no_samples
  for point in points {
    for k in 0..lanes {
      for axis in 0..3 { mean.lab[axis][k] += point.lab[axis][k] / 16.0 }
      mean.distance[k] += point.distance[k] / 16.0
    }
  }

  // The diagonal starts above 0, so that colors in a line or a plane still have one best fit.
  var ll = [F32(4.0); lanes], aa = [F32(4.0); lanes], bb = [F32(4.0); lanes]
  var la = [F32(0.0); lanes], lb = [F32(0.0); lanes], ab = [F32(0.0); lanes]
  var ld = [F32(0.0); lanes], ad = [F32(0.0); lanes], bd = [F32(0.0); lanes]
  for point in points {
    for k in 0..lanes {
      l = point.lab[0][k] - mean.lab[0][k]
      a = point.lab[1][k] - mean.lab[1][k]
      b = point.lab[2][k] - mean.lab[2][k]
      d = point.distance[k] - mean.distance[k]
      (ll[k], aa[k], bb[k]) = (l.mul_add(l, ll[k]), a.mul_add(a, aa[k]), b.mul_add(b, bb[k]))
      (la[k], lb[k], ab[k]) = (l.mul_add(a, la[k]), l.mul_add(b, lb[k]), a.mul_add(b, ab[k]))
      (ld[k], ad[k], bd[k]) = (l.mul_add(d, ld[k]), a.mul_add(d, ad[k]), b.mul_add(d, bd[k]))
    }
  }

  var slope = no_caps.slope
  for k in 0..lanes {
    invariant every axis in 0..3 {
      every i in 0..lanes { slope[axis][i].abs() <= max_slope }
    }

    (xx, yy) = (aa[k] * bb[k] - ab[k] * ab[k], ll[k] * bb[k] - lb[k] * lb[k])
    (zz, xy) = (ll[k] * aa[k] - la[k] * la[k], lb[k] * ab[k] - la[k] * bb[k])
    (xz, yz) = (la[k] * ab[k] - lb[k] * aa[k], la[k] * lb[k] - ll[k] * ab[k])
    scale = 0.5 / (ll[k] * xx + la[k] * xy + lb[k] * xz)
    slope[0][k] = usable((xx * ld[k] + xy * ad[k] + xz * bd[k]) * scale)
    slope[1][k] = usable((xy * ld[k] + yy * ad[k] + yz * bd[k]) * scale)
    slope[2][k] = usable((xz * ld[k] + yz * ad[k] + zz * bd[k]) * scale)
  }

  (Caps.over(points, slope), mean)
}

// Raises a plane in each lane until it clears that lane of all the points.
inline fn Caps.over(points: [Samples; lanes], slope: [Row; 3]) -> Caps {
  claim identical(result.slope, slope)
  claim every k in 0..lanes {
    every point in points {
      is_cleared(result.child(k), point.height(k, slope[0][k], slope[1][k], slope[2][k]))
    }
  }

  var top = no_caps.height
  for i, point in points {
    invariant every k in 0..lanes {
      not top[k].is_nan() and every done in 0..i {
        not points[done].height(k, slope[0][k], slope[1][k], slope[2][k]) > top[k]
      }
    }

    for k in 0..lanes {
      height = point.height(k, slope[0][k], slope[1][k], slope[2][k])
      top[k] = if height > top[k] { height } else { top[k] }
    }
  }

  var height = top
  for k in 0..lanes {
    height[k] = with_margin(top[k], slope[0][k], slope[1][k], slope[2][k])
  }

  prove every k in 0..lanes {
    every point in points {
      is_cleared(
        Caps { slope, height }.child(k),
        point.height(k, slope[0][k], slope[1][k], slope[2][k]),
      )
    }
  } by {
    margin_clears(column(slope, k), top[k], point.height(k, slope[0][k], slope[1][k], slope[2][k]))
  }

  Caps { slope, height }
}

// A fit that has lost its precision, or isn't a number, is replaced by a level cap.
inline fn usable(slope: F32) -> F32 {
  if slope.abs() <= max_slope { slope } else { 0.0 }
}

// Returns the height at which a plane clears all the colors of some blocks.
simd fn height_over(blocks: [Block], scores: [Scores], per_shirt: F32, slope: [F32; 3]) -> F32 {
  require blocks.size == scores.size
  proved require is_usable(slope)
  claim every i, block in blocks {
    Cap { slope, height: result }.covers_block(block, scores[i], per_shirt)
  }

  var highest = no_caps.height
  for i, block in blocks {
    invariant every k in 0..lanes {
      not highest[k].is_nan() and every done in 0..i {
        not rounded_reach(slope, blocks[done].color(k), scores[done][k], per_shirt) > highest[k]
      }
    }

    samples = Samples.of(block, scores[i], per_shirt)
    for k in 0..lanes {
      height = samples.height(k, slope[0], slope[1], slope[2])
      highest[k] = if height > highest[k] { height } else { highest[k] }
    }
  }

  var top = highest[0]
  for height in highest {
    top = if height > top { height } else { top }
  }

  spec cap = Cap { slope, height: with_margin(top, slope[0], slope[1], slope[2]) }
  prove every i, block in blocks {
    every k in 0..lanes { cap.covers(block.color(k), scores[i][k], per_shirt) }
  } by {
    margin_clears(slope, top, rounded_reach(slope, block.color(k), scores[i][k], per_shirt))
    cleared_is_covered(cap, block.color(k), scores[i][k], per_shirt)
  }

  with_margin(top, slope[0], slope[1], slope[2])
}

simd fn fit_blocks(blocks: [Block], scores: [Scores], per_shirt: F32) -> (Caps, Samples) {
  require blocks.size <= lanes
  claim every k, block in blocks {
    scores.get(k) is some(own) and result.0.child(k).covers_block(block, own, per_shirt)
  }

  var children = [no_samples; lanes]
  for k, edit child in children {
    invariant every i in 0..min(k, blocks.size) {
      i < scores.size and are_samples_of(children[i], blocks[i], scores[i], per_shirt)
    }

    own = min(k, blocks.size - 1)
    child = Samples.of(blocks[own], scores[own], per_shirt)
  }

  var (caps, mean) = fit_node(children)
  prove every i, block in blocks {
    every k in 0..lanes {
      caps.child(i).covers(block.color(k), scores[i][k], per_shirt)
    }
  } by {
    cleared_is_covered(caps.child(i), block.color(k), scores[i][k], per_shirt)
  }

  for k in blocks.size..lanes { caps.height[k] = no_caps.height[k] }
  (caps, mean)
}

// The caps for each node of a region's tiers, and the one over all of it.
pub data RegionCaps { tiers: List<List<Caps>>, whole: Cap }

// Each color is under the cap of every box that it's in.
pub spec fn RegionCaps.covers(self, blocks: [Block], scores: [Scores], per_shirt: F32) -> Bool {
  scores.size == blocks.size
    and @tiers.size > 0
    and (every i, block in blocks {
      ancestor(i, @tiers.size) == 0 and @whole.covers_block(block, scores[i], per_shirt)
    })
    and every tier, nodes in @tiers { tier_covers(nodes, tier, blocks, scores, per_shirt) }
}

pub spec fn tier_covers(
  nodes: [Caps],
  tier: Int,
  blocks: [Block],
  scores: [Scores],
  per_shirt: F32,
) -> Bool {
  every i, block in blocks {
    nodes.get(ancestor(i, tier) / lanes) is some(caps)
      and scores.get(i) is some(own)
      and caps.child(ancestor(i, tier) % lanes).covers_block(block, own, per_shirt)
  }
}

// Caps stay valid as the matches get nearer.
pub proof fn still_covers(
  caps: RegionCaps,
  blocks: [Block],
  held: [Scores],
  lower_scores: [Scores],
  per_shirt: F32,
) {
  require caps.covers(blocks, held, per_shirt), lower_scores.size == held.size
  require every i, row in lower_scores {
    every k in 0..lanes { row[k] <= held[i][k] }
  }

  claim caps.covers(blocks, lower_scores, per_shirt)

  prove every i, block in blocks {
    every cap: Cap {
      if cap.covers_block(block, held[i], per_shirt) {
        cap.covers_block(block, lower_scores[i], per_shirt)
      }
    }
  }
}

pub fn RegionCaps.fit(region: Region, scores: [Scores], shirts: Size) -> RegionCaps {
  require scores.size == region.blocks.size
  claim result.covers(region.blocks, scores, 1.0 / F32(shirts))

  (blocks, per_shirt) = (region.blocks[..], 1.0 / F32(shirts))
  var lowest = List<Caps>(), means = List<Samples>()
  for node in 0..blocks.size.ceil_div(lanes) {
    invariant lowest.size == node and means.size == node
    invariant every i in 0..min(lanes * node, blocks.size) {
      lowest[i / lanes].child(i % lanes).covers_block(blocks[i], scores[i], per_shirt)
    }

    (caps, mean) =
      fit_blocks(blocks.chunk_up_to(node, lanes), scores.chunk_up_to(node, lanes), per_shirt)
    lowest.push(caps)
    means.push(mean)
  }

  // Higher up, a slope is fitted to the averages from below, but it has to clear every color.
  var tiers: List<List<Caps>> = [lowest], span = lanes
  loop {
    invariant every i in 0..blocks.size {
      ancestor(i, tiers.size) == i / span and i / span < means.size
    }

    invariant every tier, nodes in tiers { tier_covers(nodes, tier, blocks, scores, per_shirt) }

    (slopes, averages) = fit_slopes(means)
    children = caps_over(blocks, scores, per_shirt, slopes, span)
    if children.size == 1 { return RegionCaps { tiers, whole: children[0] } }

    tiers.push(in_nodes(children))
    (means, span) = (averages, span * lanes)
  }
}

// Returns a slope for each of some nodes, and the averages for the tier above them.
fn fit_slopes(means: [Samples]) -> (List<[F32; 3]>, List<Samples>) {
  claim result.0.size == means.size and result.1.size == means.size.ceil_div(lanes)
  claim every slope in result.0 { is_usable(slope) }

  var slopes = List<[F32; 3]>(), averages = List<Samples>()
  for node in 0..means.size.ceil_div(lanes) {
    invariant every slope in slopes { is_usable(slope) }

    group = means.chunk_up_to(node, lanes)
    var padded = [no_samples; lanes]
    for k, edit child in padded { child = group[min(k, group.size - 1)] }
    (fitted, mean) = fit_node(padded)
    averages.push(mean)
    for k in 0..group.size {
      slopes.push([fitted.slope[0][k], fitted.slope[1][k], fitted.slope[2][k]])
    }
  }

  (slopes, averages)
}

// Returns a cap for each `span` of blocks.
fn caps_over(
  blocks: [Block],
  scores: [Scores],
  per_shirt: F32,
  slopes: [[F32; 3]],
  span: Int,
) -> List<Cap> {
  proved require span > 0, scores.size == blocks.size, every slope in slopes { is_usable(slope) }
  claim result.size == slopes.size
  claim every child, cap in result {
    every i, block in blocks {
      if child * span <= i < child * span + span { cap.covers_block(block, scores[i], per_shirt) }
    }
  }

  List.filled_by(slopes.size, child => {
    (own_blocks, own_scores) = (blocks.chunk_up_to(child, span), scores.chunk_up_to(child, span))
    Cap {
      slope: slopes[child],
      height: height_over(own_blocks, own_scores, per_shirt, slopes[child]),
    }
  })
}

pub fn in_nodes(children: [Cap]) -> List<Caps> {
  claim result.size == children.size.ceil_div(lanes)
  claim every i, child in children { identical(result[i / lanes].child(i % lanes), child) }

  List.filled_by(children.size.ceil_div(lanes), node => Caps.of(children.chunk_up_to(node, lanes)))
}

pub inline fn each_child(children: u16, visit: fn(masks.Lane16)) {
  var rest = children
  while rest != 0 {
    visit(rest.trailing_zeros())
    rest &= rest - 1
  }
}
