// Compares artwork colors with the colors that recipes make, 16 at a time in vector lanes.
//
// A recipe makes a different color p on each shirt, and its distance from an artwork color a is
// the sum over the shirts of |a - p|². That expands to
//
//     shirts * |a|²  +  sum of |p|²  -  a · (2 * sum of p)
//
// The first term is the same for every recipe. The rest, the recipe's *score*, needs only four
// numbers, its *bias* and its *pull* on each axis. So a comparison takes three multiplications
// however many shirts there are, and it's still exact.
import masks
import ./color { Coordinate, Lab, max_coordinate }
import ./job { max_shirts }

pub const lanes = 16

// These ranges are what keep a score within 32 bits.
const max_pull = 2 * max_shirts * max_coordinate
const max_bias = 3 * max_shirts * max_coordinate * max_coordinate

type Pull = i32 where -max_pull <= it <= max_pull
type Bias = i32 where 0 <= it <= max_bias

// Recipes in their order, with a list for each field so that vectors can load them.
pub type Candidates {
  shirts: Size,
  recipe: List<u32>,
  bias: List<Bias>,
  pull_l: List<Pull>,
  pull_a: List<Pull>,
  pull_b: List<Pull>,
}

// Artwork colors, one in each lane, with a row for each axis.
pub type Block = [[Coordinate; lanes]; 3]

// The nearest recipe for each lane, and its squared distances on all the shirts added together.
pub data Matches { recipe: [u32; lanes], distance: [i32; lanes] }

// The colors that are within `radius` of `center` on each axis.
pub data Region { center: Lab, radius: Lab }

// Starts with no shirts. Each is then added by `add_shirt`.
pub fn Candidates.new(recipes: Size) -> Candidates {
  Candidates {
    shirts: 0,
    recipe: List.filled_by(recipes, i => u32(i)),
    bias: List.filled(recipes, 0),
    pull_l: List.filled(recipes, 0),
    pull_a: List.filled(recipes, 0),
    pull_b: List.filled(recipes, 0),
  }
}

pub fn Candidates.size(self) -> Size { @recipe.size }

// `predicted` has each recipe's color on the shirt.
pub simd fn Candidates.add_shirt(edit self, predicted: [Lab]) {
  require predicted.size == @size(), @shirts < max_shirts

  @shirts += 1
  for i, lab in predicted {
    (l, a, b) = (i32(lab[0]), i32(lab[1]), i32(lab[2]))
    @bias[i] += l * l + a * a + b * b
    @pull_l[i] += 2 * l
    @pull_a[i] += 2 * a
    @pull_b[i] += 2 * b
  }
}

inline fn Candidates.score(self, i: Int, l: Coordinate, a: Coordinate, b: Coordinate) -> i32 {
  @bias[i] - i32(l) * @pull_l[i] - i32(a) * @pull_a[i] - i32(b) * @pull_b[i]
}

// Compares a block of colors with every candidate. The earliest one wins a tie.
pub simd fn Candidates.nearest(self, block: Block) -> Matches {
  require @size() > 0

  var best = [i32.max_value(); lanes], winner = [u32(0); lanes]
  for i, recipe in @recipe {
    for k in 0..lanes {
      score = @score(i, block[0][k], block[1][k], block[2][k])
      winner[k] = if score < best[k] { recipe } else { winner[k] }
      best[k] = min(best[k], score)
    }
  }

  shirts = i32(@shirts)
  for k in 0..lanes {
    (l, a, b) = (i32(block[0][k]), i32(block[1][k]), i32(block[2][k]))
    best[k] += shirts * (l * l + a * a + b * b)
  }

  Matches { recipe: winner, distance: best }
}

// Sets a bit in `marks` for each candidate that might be nearest to some color in the region, and
// returns how many there are.
//
// The leader is the nearest one at the center. A score is linear in the artwork color, so a rival
// can gain at most the difference in their pulls times the radius, on each axis. One that's still
// behind after that loses everywhere in the region, and leaving it out changes no answer.
pub simd fn Candidates.mark_contenders(self, region: Region, edit marks: List<u32>) -> Size {
  require @size() > 0

  (l, a, b) = (region.center[0], region.center[1], region.center[2])
  var best = i32.max_value()
  for i in 0..@size() { best = min(best, @score(i, l, a, b)) }

  var leader = 0
  for i in 0..@size() {
    if @score(i, l, a, b) == best {
      leader = i
      break
    }
  }

  contest = Contest {
    region,
    best,
    recipe: @recipe[leader],
    pull: [@pull_l[leader], @pull_a[leader], @pull_b[leader]],
  }

  marks.clear()
  var at: Size = 0
  while at + 32 <= @size() {
    marks.push(masks.bitmask_x32(k => @might_win(at + k, contest)))
    at += 32
  }

  var last: u32 = 0
  for i in at..@size() { last |= u32(@might_win(i, contest)) << (i - at) }
  marks.push(last)
  marks.sum(word => word.count_ones())
}

// A region, with its leader's score at the center, recipe and pull.
data Contest { region: Region, best: i32, recipe: u32, pull: [Pull; 3] }

inline fn Candidates.might_win(self, i: Int, contest: Contest) -> Bool {
  Region { center, radius } = contest.region
  behind = @score(i, center[0], center[1], center[2]) - contest.best
  gain = i32((@pull_l[i] - contest.pull[0]).abs()) * i32(radius[0])
    + i32((@pull_a[i] - contest.pull[1]).abs()) * i32(radius[1])
    + i32((@pull_b[i] - contest.pull[2]).abs()) * i32(radius[2])

  // A later recipe has to beat the leader, but a tie is enough for an earlier one.
  behind + i32(@recipe[i] > contest.recipe) <= gain
}

// Replaces these candidates with the marked ones of `all`, of which there are `count`.
pub fn Candidates.copy_marked(edit self, all: Candidates, marks: [u32], count: Size) {
  var positions = List.filled(count, u32(0)), next = 0
  for i, word in marks {
    var rest = u64(word)
    while rest != 0 {
      positions[next] = u32(32 * i + masks.first_set_bit(rest))
      next += 1
      rest = masks.clear_first_set_bit(rest)
    }
  }

  @shirts = all.shirts
  gather(edit @recipe, all.recipe, positions)
  gather(edit @bias, all.bias, positions)
  gather(edit @pull_l, all.pull_l, positions)
  gather(edit @pull_a, all.pull_a, positions)
  gather(edit @pull_b, all.pull_b, positions)
}

inline fn gather<T: Plain>(edit to: List<T>, from: [T], positions: [u32]) {
  to.clear()
  for position in positions { to.push(from[position]) }
}
