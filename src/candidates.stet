// Compares artwork colors with the colors that recipes make, 16 at a time in vector lanes.
//
// A recipe makes a different color p on each shirt, and its distance from an artwork color a is
// the sum over the shirts of |a - p|². That expands to
//
//     shirts * |a|²  +  sum of |p|²  -  a · (2 * sum of p)
//
// The first term is the same for every recipe. The rest, the recipe's *score*, needs only four
// numbers, its *bias* and its *pull* on each axis. So a comparison takes three multiplications
// however many shirts there are, and it's still exact.
import ./color { Coordinate, Lab, max_coordinate }
import ./job { max_shirts }

pub const lanes = 16

// These ranges are what keep a score within 32 bits.
const max_pull = 2 * max_shirts * max_coordinate
const max_bias = 3 * max_shirts * max_coordinate * max_coordinate

type Pull = i32 where -max_pull <= it <= max_pull
type Bias = i32 where 0 <= it <= max_bias

// Recipes in their order, with a list for each field so that vectors can load them.
pub type Candidates {
  shirts: Size,
  recipe: List<u32>,
  bias: List<Bias>,
  pull_l: List<Pull>,
  pull_a: List<Pull>,
  pull_b: List<Pull>,
}

// Artwork colors, one in each lane, with a row for each axis.
pub type Block = [[Coordinate; lanes]; 3]

// The nearest recipe for each lane, and its squared distances on all the shirts added together.
pub data Matches { recipe: [u32; lanes], distance: [i32; lanes] }

// Starts with no shirts. Each is then added by `add_shirt`.
pub fn Candidates.new(recipes: Size) -> Candidates {
  Candidates {
    shirts: 0,
    recipe: List.filled_by(recipes, i => u32(i)),
    bias: List.filled(recipes, 0),
    pull_l: List.filled(recipes, 0),
    pull_a: List.filled(recipes, 0),
    pull_b: List.filled(recipes, 0),
  }
}

pub fn Candidates.size(self) -> Size { @recipe.size }

// `predicted` has each recipe's color on the shirt.
pub simd fn Candidates.add_shirt(edit self, predicted: [Lab]) {
  require predicted.size == @size(), @shirts < max_shirts

  @shirts += 1
  for i, lab in predicted {
    (l, a, b) = (i32(lab[0]), i32(lab[1]), i32(lab[2]))
    @bias[i] += l * l + a * a + b * b
    @pull_l[i] += 2 * l
    @pull_a[i] += 2 * a
    @pull_b[i] += 2 * b
  }
}

inline fn Candidates.score(self, i: Int, l: Coordinate, a: Coordinate, b: Coordinate) -> i32 {
  @bias[i] - i32(l) * @pull_l[i] - i32(a) * @pull_a[i] - i32(b) * @pull_b[i]
}

// Compares a block of colors with every candidate. The earliest one wins a tie.
pub simd fn Candidates.nearest(self, block: Block) -> Matches {
  require @size() > 0

  var best = [i32.max_value(); lanes], winner = [u32(0); lanes]
  for i, recipe in @recipe {
    for k in 0..lanes {
      score = @score(i, block[0][k], block[1][k], block[2][k])
      winner[k] = if score < best[k] { recipe } else { winner[k] }
      best[k] = min(best[k], score)
    }
  }

  shirts = i32(@shirts)
  for k in 0..lanes {
    (l, a, b) = (i32(block[0][k]), i32(block[1][k]), i32(block[2][k]))
    best[k] += shirts * (l * l + a * a + b * b)
  }

  Matches { recipe: winner, distance: best }
}
