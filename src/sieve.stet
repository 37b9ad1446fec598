// Rules out most recipes with one look at a table, before they're even written down as candidates.
//
// On the average shirt, a recipe's distance from a color is that of its mean color, plus its
// *variance* between the shirts. For each cell of a grid, the table has the variance at which a
// recipe whose mean is in that cell is too far from every color to match its distance so far.
part proofs/sieve

import masks
import parallel
import ./candidates { Candidate, lanes }
import ./caps { Scores, is_contender }
import ./color { Coordinate, Lab, row_size }
import ./fixed
import ./targets { Block, Bounds, Region }

// Distances are counted in these units, so that they fit 16 bits.
const unit = 256

// The cells of a grid are cubes whose side is 2 to the power `side`. Those on its faces reach out
// for ever.
data Grid { low: [i16; 3], last: [Steps; 3], stride: [Stride; 3], side: Side }

pub type Side = i32 where 4 <= it <= 6
type Steps = i32 where 0 <= it < 1 << 8
type Stride = i32 where 0 <= it <= 1 << 16

pub type Sieve { grid: Grid, limits: List<u16> }

pub fn Sieve.open() -> Sieve {
  claim every lab: Lab {
    every held: i32 {
      every per_shirt: F32 { result.covers(lab, held, per_shirt) }
    }
  }

  grid = Grid { low: [0; 3], last: [0; 3], stride: [0; 3], side: 4 }
  Sieve { grid, limits: [u16.max_value()] }
}

pub fn Sieve.is_open(self) -> Bool { @limits.size == 1 }

// There's a border of empty cells, so that recipes far outside aren't taken for ones on the edge.
fn Grid.around(bounds: Bounds, side: Side) -> Grid {
  claim result.is_regular() and result.side == side

  low = fixed.map(bounds.low, value => value - (3 << side))
  last = fixed.map([0, 1, 2], axis => Steps(((bounds.high[axis] - low[axis]) >> side) + 3))
  Grid { low, last, stride: [(last[1] + 1) * (last[2] + 1), last[2] + 1, 1], side }
}

fn Grid.size(self) -> Size { Int(@stride[0]) * (@last[0] + 1) }

inline fn Grid.step(self, axis: Int, value: i16) -> i32 {
  ((i32(value) - @low[axis]) >> @side).clamp(0, @last[axis])
}

inline fn Grid.offset(self, axis: Int, value: i16) -> i32 { @step(axis, value) * @stride[axis] }

// Wherever a recipe's mean is, its cell has this color's limit, less the loss on the way there.
pub spec fn Sieve.covers(self, lab: Lab, held: i32, per_shirt: F32) -> Bool {
  opaque

  every mean: [i16; 3] {
    is_at_least(
      @limits,
      @grid.cell(mean),
      limit_for(lab[0], lab[1], lab[2], held, per_shirt)
        - @grid.loss_along(0, lab[0], mean[0])
        - @grid.loss_along(1, lab[1], mean[1])
        - @grid.loss_along(2, lab[2], mean[2]),
    )
  }
}

// `scores` has those of each region's blocks.
pub fn Sieve.new(regions: [Region], scores: [[Scores]], shirts: Size, side: Side) -> Sieve {
  require scores.size == regions.size,
    every i, region in regions { scores[i].size == region.blocks.size }
  claim every i, region in regions {
    every at, block in region.blocks {
      every k in 0..lanes {
        result.covers(block.color(k), scores[i][at][k], 1.0 / F32(shirts))
      }
    }
  }

  if regions.is_empty() { return Sieve.open() }

  grid = Grid.around(Bounds.around(regions, region => region.bounds), side)
  var limits = own_limits(grid, regions, scores, shirts)
  spec own = limits

  var reach = 1
  highest = limits.max() else 0
  while loss(reach + 1, side) < highest { reach += 1 }

  var padded = List<u16>()
  spread_along(grid, 0, reach, proof_only(highest), edit padded, edit limits)
  spec first = limits
  spread_along(grid, 1, reach, proof_only(highest), edit padded, edit limits)
  spec second = limits
  spread_along(grid, 2, reach, proof_only(highest), edit padded, edit limits)
  prove every i, region in regions {
    every at, block in region.blocks {
      every k in 0..lanes {
        Sieve { grid, limits }.covers(block.color(k), scores[i][at][k], 1.0 / F32(shirts))
      }
    }
  } by {
    color_is_covered(
      Sieve { grid, limits },
      own,
      first,
      second,
      highest,
      block.color(k),
      scores[i][at][k],
      1.0 / F32(shirts),
    )
  }

  Sieve { grid, limits }
}

// Each cell's limit starts just above the distances of its own colors.
fn own_limits(grid: Grid, regions: [Region], scores: [[Scores]], shirts: Size) -> List<u16> {
  proved require regions.size > 0, scores.size == regions.size
  claim result.size == grid.size()
  claim every i, region in regions { has_limits(result, grid, region.blocks, scores[i], shirts) }

  parts = if regions[0].blocks.size > 256 { 4 } else { 1 }
  var tables =
    parallel.filled_by(parts, part => part_limits(grid, regions, scores, shirts, part, parts))
  spec all = tables
  var limits = replace(edit tables[0], [])
  for part in 1..parts {
    invariant limits.size == grid.size() and every done in 0..part { is_above(limits, all[done]) }

    raise_to(edit limits, tables[part])
  }

  prove every i, region in regions {
    has_limits(limits, grid, region.blocks, scores[i], shirts)
  } by {
    limits_are_kept(limits, all[i % parts], grid, region.blocks, scores[i], shirts)
  }

  limits
}

fn part_limits(
  grid: Grid,
  regions: [Region],
  scores: [[Scores]],
  shirts: Size,
  part: Int,
  parts: Int,
) -> List<u16> {
  proved require parts > 0, scores.size == regions.size
  claim result.size == grid.size()
  claim every i, region in regions {
    if i % parts == part { has_limits(result, grid, region.blocks, scores[i], shirts) }
  }

  var limits = List.filled(grid.size(), u16(0))
  for i, region in regions {
    if i % parts == part {
      raise_limits(grid, region.blocks, scores[i], shirts, edit limits)
    }
  }

  limits
}

simd fn raise_limits(
  grid: Grid,
  blocks: [Block],
  scores: [Scores],
  shirts: Size,
  edit limits: [u16],
) {
  claim is_above(limits, old limits) and has_limits(limits, grid, blocks, scores, shirts)

  per_shirt = 1.0 / F32(shirts)
  for i, block in blocks {
    var cell = [i32(0); lanes], limit = [i32(0); lanes]
    for k in 0..lanes {
      invariant every done in 0..k {
        cell[done] == grid.cell(block.color(done))
          and i < scores.size
          and limit[done] == limit_for(
            block.lab[0][done],
            block.lab[1][done],
            block.lab[2][done],
            scores[i][done],
            per_shirt,
          )
      }

      (l, a, b) = (block.lab[0][k], block.lab[1][k], block.lab[2][k])
      cell[k] = grid.offset(0, l) + grid.offset(1, a) + grid.offset(2, b)
      limit[k] = limit_for(l, a, b, scores[i][k], per_shirt)
    }

    spec earlier = limits
    for k in 0..lanes {
      invariant is_above(limits, earlier)
        and every done in 0..k { is_at_least(limits, cell[done], limit[done]) }

      limits[cell[k]] = max(limits[cell[k]], u16(limit[k]))
    }
  }
}

inline fn limit_for(
  l: Coordinate,
  a: Coordinate,
  b: Coordinate,
  score: i32,
  per_shirt: F32,
) -> i32 {
  distance = F32(score) * per_shirt + (F32(l) * F32(l) + F32(a) * F32(a) + F32(b) * F32(b))
  i32(((distance + rounding) / F32(unit)).to_int_clamped(0, 65_534)) + 1
}

// This is more than the floats here and in `passes` can be off by, as proofs/sieve.stet shows.
const rounding: F32 = 16.0

simd fn raise_to(edit limits: [u16], others: [u16]) {
  require limits.size == others.size
  claim is_above(limits, old limits) and is_above(limits, others)

  for i in 0..limits.size { limits[i] = max(limits[i], others[i]) }
}

// The least that it adds to a distance to be this many cells away along one axis.
fn loss(steps: Size, side: Side) -> Int {
  claim result == loss_over(steps, side)

  gap = max(steps - 1, 0) << side
  gap * gap / unit
}

const width = 128

// Gives each cell the highest of its neighbors' limits along one axis, less the loss on the way.
// Running off the end of a row and into the next can only raise a limit, so it does no harm.
fn spread_along(
  grid: Grid,
  axis: Size,
  reach: Size,
  highest: ProofOnly<u16>,
  edit padded: List<u16>,
  edit limits: [u16],
) {
  require axis < 3
  proved require loss_over(reach + 1, grid.side) >= highest
  claim is_spread(limits, old limits, grid, axis, highest)

  (stride, steps) = (Int(grid.stride[axis]), min(reach, Int(grid.last[axis])))
  padded.clear()
  padded.grow_by(steps * stride, 0)
  padded.extend(limits)
  padded.grow_by(steps * stride + width, 0)
  limits.parallel_chunks(1 << 15, (start, edit part) => {
    invariant every i in 0..min(start, limits.size) {
      takes_from(limits[i], padded, i, stride, steps, steps + 1, grid.side)
    }

    spread(padded, start, stride, steps, grid.side, edit part)
  })

  prove every from in 0..limits.size {
    every by_steps in -grid.last[axis]..grid.last[axis] + 1 {
      if 0 <= from + by_steps * stride < limits.size {
        limits[from + by_steps * stride]
          >= min((old limits)[from], highest) - loss_over(by_steps.abs(), grid.side)
      }
    }
  } by {
    loss_grows(min(reach + 1, by_steps.abs()), by_steps.abs(), grid.side)
    neighbor_is_taken(
      limits[from + by_steps * stride],
      padded,
      from,
      by_steps,
      stride,
      steps,
      grid.side,
    )
  }
}

// `limits` are those of the cells from `first` on.
simd fn spread(
  padded: [u16],
  first: Size,
  stride: Size,
  steps: Size,
  side: Side,
  edit limits: [u16],
) {
  claim every i, limit in limits {
    takes_from(limit, padded, first + i, stride, steps, steps + 1, side)
  }

  losses = List.filled_by(steps + 1, step => u16(loss(step, side)))
  for group in 0..limits.size.ceil_div(width) {
    start = group * width
    var highest = [[u16(0); 32]; 4]
    for step, lost in losses {
      invariant every i in 0..width {
        takes_from(highest[i / 32][i % 32], padded, first + start + i, stride, steps, step, side)
      }

      before = padded[first + start + (steps - step) * stride..][..width]
      after = padded[first + start + (steps + step) * stride..][..width]
      raise_by(edit highest, before, after, lost)
    }

    for row in 0..4 {
      invariant every i in 0..min(start + 32 * row, limits.size) {
        takes_from(limits[i], padded, first + i, stride, steps, steps + 1, side)
      }

      edit own = limits[min(start + 32 * row, limits.size)..].first_items(32)
      if own.size == 32 {
        for k in 0..32 { own[k] = highest[row][k] }
      } else {
        own.copy_from(highest[row][..own.size])
      }
    }
  }
}

inline fn raise_by(edit highest: [[u16; 32]; 4], before: [u16], after: [u16], lost: u16) {
  require before.size == width, after.size == width
  claim every i in 0..width {
    highest[i / 32][i % 32] == max((old highest)[i / 32][i % 32], max(before[i], after[i]) - lost)
  }

  for row in 0..4 {
    for k in 0..32 {
      nearby = max(before[32 * row + k], after[32 * row + k])
      highest[row][k] = max(highest[row][k], nearby.saturating_sub(lost))
    }
  }
}

type Row = [F32; row_size]

// The candidate might win some color that the sieve was made for.
pub spec fn Sieve.must_pass(self, rival: Candidate, per_shirt: F32) -> Bool {
  any lab: Lab {
    any held: i32 {
      @covers(lab, held, per_shirt) and is_contender(rival, lab, held, per_shirt)
    }
  }
}

pub spec fn is_in_lane(
  rival: Candidate,
  per_shirt: F32,
  mean: [Row; 3],
  squares: Row,
  k: Int,
) -> Bool {
  0 <= k < row_size
    and (every axis in 0..3 { identical(mean[axis][k], rival.mean[axis]) })
    and (F64(squares[k]) - F64(rival.bias) * F64(per_shirt)).abs() <= 1.5
}

// Returns a bit for each of a row of recipes that might match or beat some color's distance.
// `squares` has the average of each one's |p|² over the shirts.
pub inline fn Sieve.passes(self, mean: [Row; 3], squares: Row) -> u32 {
  claim every k in 0..row_size {
    every rival: Candidate {
      every per_shirt: F32 {
        if is_in_lane(rival, per_shirt, mean, squares, k) and @must_pass(rival, per_shirt) {
          has_bit(result, k)
        }
      }
    }
  }

  var cell = [i32(0); row_size], variance = squares
  for axis in 0..3 {
    invariant every k in 0..row_size {
      cell[k] == @grid.cell_of_mean([mean[0][k], mean[1][k], mean[2][k]], axis)
        and identical(
          variance[k],
          variance_of([mean[0][k], mean[1][k], mean[2][k]], squares[k], axis),
        )
    }

    for k in 0..row_size {
      // The colors have whole coordinates, so a mean may be rounded either way to one of those.
      cell[k] += @grid.offset(axis, whole(mean[axis][k]))
      variance[k] = mean[axis][k].mul_add(-mean[axis][k], variance[k])
    }
  }

  var limit = [u16(0); row_size]
  for k in 0..row_size { limit[k] = @limits[cell[k]] }
  prove every k in 0..row_size {
    every rival: Candidate {
      every per_shirt: F32 {
        if is_in_lane(rival, per_shirt, mean, squares, k) and @must_pass(rival, per_shirt) {
          is_below(variance[k], limit[k])
        }
      }
    }
  } by {
    prove identical([mean[0][k], mean[1][k], mean[2][k]], rival.mean)
    some_contender_passes(self, rival, per_shirt, squares[k], limit[k])
  }

  masks.bitmask_x32(k => is_below(variance[k], limit[k]))
}

inline fn whole(mean: F32) -> i16 { i16(mean.to_int_clamped(-2048, 2048)) }

inline fn is_below(variance: F32, limit: u16) -> Bool {
  max_zero(variance) < F32(limit) * F32(unit)
}

inline fn max_zero(value: F32) -> F32 {
  if value > 0.0 { value } else { 0.0 }
}
