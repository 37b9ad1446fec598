// Rules out most recipes with one look at a table, before they're even written down as candidates.
//
// On the average shirt, a recipe's distance from a color is that of its mean color, plus its
// *variance* between the shirts. For each cell of a grid, the table has the variance at which a
// recipe whose mean is in that cell is too far from every color to match its distance so far.
import masks
import parallel
import ./candidates { lanes }
import ./caps { Scores }
import ./color { row_size }
import ./fixed
import ./targets { Block, Bounds, Region }

// Distances are counted in these units, so that they fit 16 bits.
const unit = 256

// The cells of a grid are cubes whose side is 2 to the power `side`. Those on its faces reach out
// for ever.
data Grid { low: [i16; 3], last: [Steps; 3], stride: [Stride; 3], side: Side }

pub type Side = i32 where 4 <= it <= 6
type Steps = i32 where 0 <= it < 1 << 8
type Stride = i32 where 0 <= it <= 1 << 16

pub type Sieve { grid: Grid, limits: List<u16> }

pub fn Sieve.open() -> Sieve {
  grid = Grid { low: [0; 3], last: [0; 3], stride: [0; 3], side: 4 }
  Sieve { grid, limits: [u16.max_value()] }
}

pub fn Sieve.is_open(self) -> Bool { @limits.size == 1 }

// There's a border of empty cells, so that recipes far outside aren't taken for ones on the edge.
fn Grid.around(bounds: Bounds, side: Side) -> Grid {
  low = fixed.map(bounds.low, value => value - (3 << side))
  last = fixed.map([0, 1, 2], axis => Steps(((bounds.high[axis] - low[axis]) >> side) + 3))
  Grid { low, last, stride: [(last[1] + 1) * (last[2] + 1), last[2] + 1, 1], side }
}

fn Grid.size(self) -> Size { Int(@stride[0]) * (@last[0] + 1) }

inline fn Grid.offset(self, axis: Int, value: i16) -> i32 {
  ((i32(value) - @low[axis]) >> @side).clamp(0, @last[axis]) * @stride[axis]
}

// `scores` has those of each region's blocks.
pub fn Sieve.new(regions: [Region], scores: [[Scores]], shirts: Size, side: Side) -> Sieve {
  if regions.is_empty() { return Sieve.open() }

  grid = Grid.around(Bounds.around(regions, region => region.bounds), side)
  var limits = parallel.fold(
    regions.size,
    if regions[0].blocks.size > 256 { 4 } else { 1 },
    List.filled(grid.size(), u16(0)),
    (edit own, i) => raise_limits(grid, regions[i].blocks, scores[i], shirts, edit own),
    (edit all, take later) => raise_to(edit all, later),
  )

  var reach = 1
  highest = limits.max() else 0
  while loss(reach + 1, side) < highest { reach += 1 }

  var padded = List<u16>()
  for axis in 0..3 {
    (stride, steps) = (Int(grid.stride[axis]), min(reach, Int(grid.last[axis])))
    padded.clear()
    padded.grow_by(steps * stride, 0)
    padded.extend(limits)
    padded.grow_by(steps * stride + width, 0)
    limits.parallel_chunks(1 << 15, (start, edit part) => {
      spread(padded[start..], stride, steps, side, edit part)
    })
  }

  Sieve { grid, limits }
}

// Each cell's limit starts just above the distances of its own colors.
simd fn raise_limits(
  grid: Grid,
  blocks: [Block],
  scores: [Scores],
  shirts: Size,
  edit limits: [u16],
) {
  per_shirt = 1.0 / F32(shirts)
  for i, block in blocks {
    var cell = [i32(0); lanes], limit = [i32(0); lanes]
    for k in 0..lanes {
      (l, a, b) = (block.lab[0][k], block.lab[1][k], block.lab[2][k])
      cell[k] = grid.offset(0, l) + grid.offset(1, a) + grid.offset(2, b)
      distance =
        F32(scores[i][k]) * per_shirt + (F32(l) * F32(l) + F32(a) * F32(a) + F32(b) * F32(b))
      limit[k] = i32(((distance + rounding) / F32(unit)).to_int_clamped(0, 65_534)) + 1
    }

    for k in 0..lanes { limits[cell[k]] = max(limits[cell[k]], u16(limit[k])) }
  }
}

// This is more than the floats here and in `passes` can be off by.
const rounding: F32 = 16.0

simd fn raise_to(edit limits: [u16], others: [u16]) {
  require limits.size == others.size

  for i in 0..limits.size { limits[i] = max(limits[i], others[i]) }
}

// The least that it adds to a distance to be this many cells away along one axis.
fn loss(steps: Size, side: Side) -> Int { (max(steps - 1, 0) << side).pow(2) / unit }

const width = 128

// Gives each cell the highest of its neighbors' limits along one axis, less the loss on the way.
// Running off the end of a row and into the next can only raise a limit, so it does no harm.
simd fn spread(padded: [u16], stride: Size, steps: Size, side: Side, edit limits: [u16]) {
  losses = List.filled_by(steps + 1, step => u16(loss(step, side)))
  for start in 0..limits.size by width {
    var highest = [[u16(0); 32]; 4]
    for step, lost in losses {
      before = padded[start + (steps - step) * stride..][..width]
      after = padded[start + (steps + step) * stride..][..width]
      for row in 0..4 {
        for k in 0..32 {
          nearby = max(before[32 * row + k], after[32 * row + k])
          highest[row][k] = max(highest[row][k], nearby.saturating_sub(lost))
        }
      }
    }

    for row in 0..4 {
      edit own = limits[min(start + 32 * row, limits.size)..].first_items(32)
      if own.size == 32 {
        for k in 0..32 { own[k] = highest[row][k] }
      } else {
        own.copy_from(highest[row][..own.size])
      }
    }
  }
}

type Row = [F32; row_size]

// Returns a bit for each of a row of recipes that might match or beat some color's distance.
// `squares` has the average of each one's |p|² over the shirts.
pub inline fn Sieve.passes(self, mean: [Row; 3], squares: Row) -> u32 {
  var cell = [i32(0); row_size], variance = squares
  for axis in 0..3 {
    for k in 0..row_size {
      // The colors have whole coordinates, so a mean may be rounded either way to one of those.
      cell[k] += @grid.offset(axis, i16(mean[axis][k].to_int_clamped(-2048, 2048)))
      variance[k] = mean[axis][k].mul_add(-mean[axis][k], variance[k])
    }
  }

  var limit = [u16(0); row_size]
  for k in 0..row_size { limit[k] = @limits[cell[k]] }
  masks.bitmask_x32(k => max_zero(variance[k]) < F32(limit[k]) * F32(unit))
}

inline fn max_zero(value: F32) -> F32 {
  if value > 0.0 { value } else { 0.0 }
}
