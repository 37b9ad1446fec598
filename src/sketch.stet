// A few colors that stand in for many, and give a plan a total distance that it can't be below.
//
// A color's score with its nearest recipe is the least of some linear functions of that color, so
// it's concave. Sharing a color's weight among the corners of a cube round it, so that their
// weighted average is the color itself, can therefore only lower the total score. The other part of
// the distance, shirts * |a|², goes up by an amount that's the same for every plan.
import parallel
import ./color { Coordinate, Lab, max_coordinate, plain_distance }
import ./fixed
import ./targets { Target }

// For any recipes, the original colors' total distance is at least that of `colors`, less `spread`
// for each shirt. It's usually close to that of `colors`, with nothing taken off.
pub data Sketch { colors: List<Target>, spread: i128 }

// Space is cut into cells, and each has its own size of cube, which is smaller where there's more
// weight. A side is given as a power of 2.
const cell_side = 5
const smallest_side = 2
const largest_side = 7
const cells_across = ((2 * max_coordinate) >> cell_side) + 1

// A side of 0 means that the cell's colors are kept as they are. `first` is where its corners begin
// in the list of them all.
data Cell { corner: [Size; 3], weight: Size = 0, colors: Size = 0, side: Size = 0, first: Size = 0 }

// Shares of a weight are counted in these fractions of a unit, which makes them exact.
const share_bits = 3 * largest_side

// Positions are counted from the corner of the color space, so that none is negative.
fn position(lab: Lab) -> [Size; 3] { fixed.map(lab, value => Int(value) + max_coordinate) }

fn cell_number(at: [Size; 3]) -> Size {
  ((at[0] >> cell_side) * cells_across + (at[1] >> cell_side)) * cells_across + (at[2] >> cell_side)
}

// Returns the side that gives the least spread plus `price` for each color, and how many that
// makes.
fn Cell.best_side(self, price: F64) -> (Size, F64) {
  var best = (0, F64(@colors)), least = price * F64(@colors)
  for side in smallest_side..=largest_side {
    corners = F64(1 << (3 * cell_side)) / F64(1 << (3 * side))
    cost = F64(@weight) * F64(1 << (2 * side)) / 2.0 + price * corners
    if cost < least { (best, least) = ((side, corners), cost) }
  }

  best
}

// How many corners a cell has along each axis.
fn Cell.span(self) -> Size { (1 << max(cell_side - @side, 0)) + 1 }

// Returns the number of corners that the cells have in all.
fn choose_sides(edit cells: [Cell], wanted: Size) -> Size {
  var price = 1e6, step = 1e4
  for _ in 0..8 {
    count = cells.sum(cell => cell.best_side(price).1)
    price = if count > F64(wanted) { price * step } else { price / step }
    step = step.sqrt()
  }

  var corners = 0
  for edit cell in cells {
    (cell.side, cell.first) = (cell.best_side(price).0, corners)
    if cell.side > 0 { corners += cell.span().pow(3) }
  }

  corners
}

// How a color's weight is shared among the corners of its cube. Each axis has a part for its low
// end and its high one, and a corner's share is the product of its three parts.
data Sharing { parts: [[Int; 2]; 3], spread: Int }

inline fn Sharing.of(lab: Lab, side: Size) -> Sharing {
  require side <= largest_side
  claim every ends in result.parts {
    ends[0] >= 0 and ends[1] >= 0 and ends[0] + ends[1] == 1 << side
  }

  // From any recipe's color, the corners are on average just `spread` further than the color is. A
  // corner's own nearest recipe is no further than that one, which is what gives the bound.
  claim every shown: Lab {
    result.total_distance(lab, side, shown)
      == (1 << (3 * side)) * (plain_distance(lab, shown) + result.spread)
  }

  (at, size) = (position(lab), 1 << side)
  (l, a, b) = (at[0] & (size - 1), at[1] & (size - 1), at[2] & (size - 1))
  sharing = Sharing {
    parts: [[size - l, l], [size - a, a], [size - b, b]],
    spread: l * (size - l) + a * (size - a) + b * (size - b),
  }

  prove low_corner(lab[0], side) == lab[0] - l
    and low_corner(lab[1], side) == lab[1] - a
    and low_corner(lab[2], side) == lab[2] - b

  prove 1 << (3 * side) == size * size * size

  sharing
}

spec fn low_corner(value: Int, side: Size) -> Int {
  (((value + max_coordinate) >> side) << side) - max_coordinate
}

// Adds up each corner's distance from a color, times its share.
spec fn Sharing.total_distance(self, lab: Lab, side: Size, shown: Lab) -> Int {
  over_cube(
    @parts,
    1 << side,
    low_corner(lab[0], side) - shown[0],
    low_corner(lab[1], side) - shown[1],
    low_corner(lab[2], side) - shown[2],
  )
}

// The cube's low corner is `l`, `a` and `b` away from that color.
spec fn over_cube(parts: [[Int; 2]; 3], size: Int, l: Int, a: Int, b: Int) -> Int {
  parts[0][0] * over_face(parts, size, l, a, b)
    + parts[0][1] * over_face(parts, size, l + size, a, b)
}

spec fn over_face(parts: [[Int; 2]; 3], size: Int, l: Int, a: Int, b: Int) -> Int {
  parts[1][0] * over_edge(parts, size, l, a, b)
    + parts[1][1] * over_edge(parts, size, l, a + size, b)
}

spec fn over_edge(parts: [[Int; 2]; 3], size: Int, l: Int, a: Int, b: Int) -> Int {
  parts[2][0] * (l * l + a * a + b * b) + parts[2][1] * (l * l + a * a + (b + size) * (b + size))
}

data Tally { shares: List<Int>, spread: i128 = 0, kept: List<Target> = [] }

fn Tally.add(edit self, target: Target, cell: Cell) {
  if cell.side == 0 { return @kept.push(target) }

  Sharing { parts, spread } = Sharing.of(target.lab, cell.side)
  (at, span) = (position(target.lab), cell.span())
  var corner = 0
  for axis in 0..3 {
    corner = corner * span + ((at[axis] - cell.corner[axis]) >> cell.side)
  }

  @spread += i128(target.weight) * spread
  weight = target.weight << (share_bits - 3 * cell.side)
  for l in 0..2 {
    for a in 0..2 {
      for b in 0..2 {
        @shares[cell.first + corner + (l * span + a) * span + b] += weight * parts[0][l]
          * parts[1][a] * parts[2][b]
      }
    }
  }
}

// Makes a sketch that has roughly the number of colors that's wanted.
pub fn Sketch.of(colors: [Target], wanted: Size) -> Sketch {
  var cells = List<Cell>(), cell_at = List.filled(cells_across.pow(3), u32(0))
  for target in colors {
    at = position(target.lab)
    edit found = cell_at[cell_number(at)]
    if found == 0 {
      cells.push(Cell { corner: fixed.map(at, value => (value >> cell_side) << cell_side) })
      found = u32(cells.size)
    }

    edit cell = cells[found - 1]
    cell.weight += target.weight
    cell.colors += 1
  }

  corners = choose_sides(edit cells, wanted)
  tally = parallel.fold(
    colors.size,
    4,
    Tally { shares: List.filled(corners, 0) },
    (edit own, i) => own.add(colors[i], cells[cell_at[cell_number(position(colors[i].lab))] - 1]),
    (edit all, take later) => {
      for i, share in later.shares { all.shares[i] += share }
      all.spread += later.spread
      all.kept.extend(later.kept)
    },
  )

  Sketch { colors: tally.kept + merged_corners(cells, tally.shares), spread: tally.spread }
}

// Neighboring cells have corners in common. Weights are rounded down, which keeps the bound.
fn merged_corners(cells: [Cell], shares: [Int]) -> List<Target> {
  var merged = Map<Lab, Int>()
  for cell in cells {
    if cell.side == 0 { continue }

    var next = cell.first
    origin = fixed.map(cell.corner, value => ((value >> cell.side) << cell.side) - max_coordinate)
    for l in 0..cell.span() {
      for a in 0..cell.span() {
        for b in 0..cell.span() {
          if shares[next] > 0 {
            var lab: Lab = [0; 3]
            for axis, steps in [l, a, b] {
              lab[axis] = Coordinate(origin[axis] + (steps << cell.side))
            }

            merged.get_or_insert(lab, 0) += shares[next]
          }

          next += 1
        }
      }
    }
  }

  merged.map((lab, share) => Target { lab, weight: share >> share_bits })
}
