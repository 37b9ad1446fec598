// Colors that are to be matched, sorted into a tree of boxes so that neighbors share the work.
//
// Everything comes in sixteens, to fill the vector lanes. A block has 16 colors, a node of tier 0
// has 16 blocks, and a node of each higher tier has 16 nodes of the tier below. The top of the tree
// is a list of regions, which cores can work on separately.
import parallel
import ./candidates { lanes }
import ./color { Coordinate, Lab, max_coordinate }
import ./fixed

// `weight` says how much of the artwork has this color.
pub data Target { lab: Lab, weight: Size }

// A heavier color takes several lanes, so that a node's weighted distances add up within 64 bits.
const max_weight = 1 << 24

pub type Weight = u32 where it <= max_weight

// The lanes after the last color repeat it, with a weight of 0.
pub data Block { lab: [[Coordinate; lanes]; 3], weight: [Weight; lanes] }

pub spec fn Block.color(self, k: Int) -> Lab {
  require 0 <= k < lanes

  [@lab[0][k], @lab[1][k], @lab[2][k]]
}

pub data Bounds { low: Lab, high: Lab }

pub spec fn Bounds.has(self, lab: Lab) -> Bool {
  every axis in 0..3 { @low[axis] <= lab[axis] <= @high[axis] }
}

pub spec fn Bounds.has_block(self, block: Block) -> Bool {
  every k in 0..lanes { @has(block.color(k)) }
}

// The box round each of a node's children, with a row for each axis.
pub data Boxes { low: [[F32; lanes]; 3], high: [[F32; lanes]; 3] }

pub spec fn Boxes.has(self, child: Int, lab: Lab) -> Bool {
  0 <= child < lanes and every axis in 0..3 {
    -1152.01 <= @low[axis][child] <= F32(lab[axis]) <= @high[axis][child] <= 1152.01
  }
}

pub spec fn Boxes.has_block(self, child: Int, block: Block) -> Bool {
  every k in 0..lanes { @has(child, block.color(k)) }
}

// `tiers` has the nodes of each tier, and the last has only one. `origins` says where each lane's
// color was in the list that the tree was made from.
pub data Region {
  blocks: List<Block>,
  origins: List<u32>,
  tiers: List<List<Boxes>>,
  bounds: Bounds,
}

// Which child of a tier a block is in, counting over all of that tier's nodes.
pub spec fn ancestor(block: Int, tier: Int) -> Int {
  claim if block >= 0 { 0 <= result <= block }

  if tier <= 0 { block } else { ancestor(block, tier - 1) / lanes }
}

// `top` has the boxes of the regions. `squares` adds up each color's |a|², times its weight.
pub type Targets {
  pub readonly regions: List<Region>,
  pub readonly top: List<Boxes>,
  pub readonly squares: i128,
}
  claim every i, region in @regions {
    region.is_boxed()
      and @top.get(i / lanes) is some(boxes)
      and every block in region.blocks { boxes.has_block(i % lanes, block) }
  }

// Each color is inside every box above it.
pub spec fn Region.is_boxed(self) -> Bool {
  (every block in @blocks { @bounds.has_block(block) })
    and every tier, nodes in @tiers { tier_has(nodes, tier, @blocks) }
}

pub spec fn tier_has(nodes: [Boxes], tier: Int, blocks: [Block]) -> Bool {
  every i, block in blocks {
    nodes.get(ancestor(i, tier) / lanes) is some(boxes)
      and boxes.has_block(ancestor(i, tier) % lanes, block)
  }
}

const max_regions = 4 * lanes

data Entry { lab: Lab, origin: u32, weight: Weight }

// Colors that have no weight are left out.
pub fn Targets.new(colors: [Target]) -> Targets {
  var entries = List<Entry>(), squares: i128 = 0
  entries.reserve(colors.size)
  for i, target in colors {
    squares += i128(target.weight) * color.distance(target.lab, [0; 3])
    var left = target.weight
    while left > 0 {
      weight = min(left, max_weight)
      entries.push(Entry { lab: target.lab, origin: u32(i), weight: Weight(weight) })
      left -= weight
    }
  }

  var region_size = lanes * lanes
  while entries.size > max_regions * region_size { region_size *= lanes }
  arrange(edit entries, region_size)

  regions = parallel.map(entries.chunks(region_size).list(), Region.of)
  top = in_nodes(regions.map(region => region.bounds))
  Targets { regions, top, squares }
}

// The colors that have some weight, in the tree's order. A heavy one may come in several parts.
pub fn Targets.colors(self) -> List<Target> {
  var all = List<Target>()
  for region in @regions {
    for block in region.blocks {
      for k, weight in block.weight {
        if weight > 0 {
          all.push(Target { lab: fixed.map(block.lab, row => row[k]), weight })
        }
      }
    }
  }

  all
}

// Halves the entries across their widest axis, again and again, without cutting through any group
// of `unit` entries. Each of those is then arranged in smaller units, down to single blocks.
fn arrange(edit entries: [Entry], unit: Size) {
  if entries.size <= lanes { return }
  if entries.size <= unit { return arrange(edit entries, unit / lanes) }

  middle = entries.size.ceil_div(unit) / 2 * unit
  sort_on_widest_axis(edit entries)
  parallel.parts(
    edit entries,
    [0, middle, entries.size],
    (_, edit half) => arrange(edit half, unit),
  )
}

fn sort_on_widest_axis(edit entries: [Entry]) {
  Bounds { low, high } = Bounds.around(entries, entry => Bounds { low: entry.lab, high: entry.lab })
  var axis = 0
  for other in 1..3 {
    if high[other] - low[other] > high[axis] - low[axis] { axis = other }
  }

  var starts = List.filled(high[axis] - low[axis] + 1, u32(0)), total: u32 = 0
  for entry in entries { starts[entry.lab[axis] - low[axis]] += 1 }
  for edit start in starts { total += replace(edit start, total) }
  unsorted = entries.list()
  for entry in unsorted {
    edit next = starts[entry.lab[axis] - low[axis]]
    entries[next] = entry
    next += 1
  }
}

pub inline fn Bounds.around<T: Any>(items: [T], bounds_of: fn(T) -> Bounds) -> Bounds {
  claim every item in items {
    every axis in 0..3 {
      result.low[axis] <= bounds_of(item).low[axis]
        and bounds_of(item).high[axis] <= result.high[axis]
    }
  }

  var all = bounds_of(items[0])
  for item in items {
    own = bounds_of(item)
    for axis in 0..3 {
      all.low[axis] = min(all.low[axis], own.low[axis])
      all.high[axis] = max(all.high[axis], own.high[axis])
    }
  }

  all
}

fn in_nodes(children: [Bounds]) -> List<Boxes> {
  claim result.size == children.size.ceil_div(lanes)
  claim every i, child in children {
    every lab: Lab {
      if child.has(lab) { result[i / lanes].has(i % lanes, lab) }
    }
  }

  List.filled_by(children.size.ceil_div(lanes), node => Boxes.of(children.chunk_up_to(node, lanes)))
}

// The lanes after the last child repeat it.
fn Boxes.of(children: [Bounds]) -> Boxes {
  require children.size <= lanes
  claim every k, child in children {
    every lab: Lab {
      if child.has(lab) { result.has(k, lab) }
    }
  }

  var boxes = Boxes { low: [[0.0; lanes]; 3], high: [[0.0; lanes]; 3] }
  for k in 0..lanes {
    invariant every i in 0..min(k, children.size) {
      every axis in 0..3 {
        identical(boxes.low[axis][i], F32(children[i].low[axis]))
          and identical(boxes.high[axis][i], F32(children[i].high[axis]))
      }
    }

    child = children[min(k, children.size - 1)]
    for axis in 0..3 {
      (boxes.low[axis][k], boxes.high[axis][k]) = (F32(child.low[axis]), F32(child.high[axis]))
    }
  }

  boxes
}

fn Block.of(entries: [Entry]) -> Block {
  var block = Block { lab: [[0; lanes]; 3], weight: [0; lanes] }
  for k in 0..lanes {
    entry = entries[min(k, entries.size - 1)]
    for axis in 0..3 { block.lab[axis][k] = entry.lab[axis] }
    if k < entries.size { block.weight[k] = entry.weight }
  }

  block
}

fn Region.of(entries: [Entry]) -> Region {
  claim result.is_boxed()

  blocks = entries.chunks(lanes).map(Block.of)
  var tiers = List<List<Boxes>>(), children = blocks.map(block => block.bounds())
  while tiers.is_empty() or children.size > 1 {
    invariant every i, block in blocks {
      children.get(ancestor(i, tiers.size)) is some(own) and own.has_block(block)
    }

    invariant every tier, nodes in tiers { tier_has(nodes, tier, blocks) }

    tiers.push(in_nodes(children))
    children = parents_of(children)
  }

  Region { blocks, origins: entries.map(entry => entry.origin), tiers, bounds: children[0] }
}

fn Block.bounds(self) -> Bounds {
  claim result.has_block(self)

  var bounds = Bounds { low: [max_coordinate; 3], high: [-max_coordinate; 3] }
  for axis in 0..3 {
    for value in @lab[axis] {
      bounds.low[axis] = min(bounds.low[axis], value)
      bounds.high[axis] = max(bounds.high[axis], value)
    }
  }

  bounds
}

fn parents_of(children: [Bounds]) -> List<Bounds> {
  claim result.size == children.size.ceil_div(lanes)
  claim every i, child in children {
    every lab: Lab {
      if child.has(lab) { result[i / lanes].has(lab) }
    }
  }

  List.filled_by(
    children.size.ceil_div(lanes),
    node => Bounds.around(children.chunk_up_to(node, lanes), child => child),
  )
}

pub data Place { region: u32, block: u32 }

// Finds a block of this tree that's close to each block of another tree's region.
pub simd fn Targets.places_near(self, other: Region) -> List<Place> {
  var places = List<Place>()
  for i in 0..other.blocks.size {
    (own, child) = (other.tiers[0][i / lanes], i % lanes)
    center = fixed.map([0, 1, 2], axis => (own.low[axis][child] + own.high[axis][child]) / 2.0)
    var region = 0, least = Int.max_value()
    for row, boxes in @top {
      (nearest, gap) = boxes.nearest(center)
      if gap < least { (region, least) = (row * lanes + nearest, gap) }
    }

    var node = 0
    for tier in reverse @regions[region].tiers {
      node = node * lanes + tier[node].nearest(center).0
    }

    places.push(Place { region: u32(region), block: u32(node) })
  }

  places
}

// Returns the first child that's nearest to a point, and the square of its distance.
inline fn Boxes.nearest(self, point: [F32; 3]) -> (Int, Int) {
  var squares = [F32(0.0); lanes], least = u32.max_value()
  for axis in 0..3 {
    for k in 0..lanes {
      (below, above) = (@low[axis][k] - point[axis], point[axis] - @high[axis][k])
      outside = if below > above { below } else { above }
      squares[k] += if outside > 0.0 { outside * outside } else { 0.0 }
    }
  }

  for k in 0..lanes {
    least = min(least, u32(squares[k].to_int_clamped(0, 1 << 24)) * 16 + u32(k))
  }

  (least % 16, least / 16)
}
