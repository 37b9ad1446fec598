// A recipe as it's compared with artwork colors.
//
// A recipe makes a different color p on each shirt, and its distance from an artwork color a is
// the sum over the shirts of |a - p|². That expands to
//
//     shirts * |a|²  +  sum of |p|²  -  a · (2 * sum of p)
//
// The first term is the same for every recipe. The rest, the recipe's *score*, needs only four
// numbers, its *bias* and its *pull* on each axis. So a comparison takes three multiplications
// however many shirts there are, and it's still exact.
part proofs/candidates

import ./color { Coordinate, Lab, max_coordinate, plain_distance }
import ./job { max_shirts }

// Colors are compared this many at a time, one in each vector lane.
pub const lanes = 16

// These ranges are what keep a score within 32 bits.
const max_pull = 2 * max_shirts * max_coordinate
const max_bias = 3 * max_shirts * max_coordinate * max_coordinate

pub type Pull = i32 where -max_pull <= it <= max_pull
pub type Bias = i32 where 0 <= it <= max_bias

// `mean` is its average color over the shirts, which is only used to rule it out. `label` is
// usually the recipe's number.
pub data Candidate { bias: Bias, pull: [Pull; 3], mean: [F32; 3], label: u32 }

// Its bias and pull are those of colors in range on this many shirts, and its mean follows from
// them.
pub spec fn Candidate.is_for(self, per_shirt: F32) -> Bool {
  variance = F64(@bias) * F64(per_shirt)
    - F64(@mean[0]) * @mean[0]
    - F64(@mean[1]) * @mean[1]
    - F64(@mean[2]) * @mean[2]
  0.015 <= per_shirt <= 1.0
    and F64(@bias) * F64(per_shirt) <= 4e6
    and variance >= -4.0
    and every axis in 0..3 {
      @mean[axis].abs() <= 1153.0
        and (2.0 * F64(@mean[axis]) - F64(@pull[axis]) * F64(per_shirt)).abs() <= 0.0006
    }
}

// The candidate stands for a recipe that shows these colors, one on each shirt.
pub spec fn Candidate.stands_for(self, shown: [Lab]) -> Bool {
  1 <= shown.size <= max_shirts
    and @bias == shown.sum(own => plain_distance(own, [0; 3]))
    and every axis in 0..3 {
      @pull[axis] == 2 * shown.sum(own => own[axis])
        and identical(@mean[axis], mean_of(@pull[axis], per_pull(shown.size)))
    }
}

// A score gives the very distance that a plain loop over the shirts adds up.
pub proof fn score_gives_distance(rival: Candidate, shown: [Lab], lab: Lab) {
  require rival.stands_for(shown)
  claim rival.score(lab[0], lab[1], lab[2]) + shown.size * plain_distance(lab, [0; 3])
    == shown.sum(own => plain_distance(lab, own))

  distances_expand(shown, lab)
}

// Every real recipe meets what the proofs about the caps and the sieve ask of a candidate.
pub proof fn recipe_is_sound(rival: Candidate, shown: [Lab]) {
  require rival.stands_for(shown)
  claim rival.is_for(1.0 / F32(shown.size))

  sums_are_bounded(shown)
  numbers_are_sound(rival, shown.size)
}

pub inline fn per_pull(shirts: Int) -> F32 { 0.5 / F32(shirts) }

pub inline fn mean_of(pull: i32, share: F32) -> F32 { F32(pull) * share }

pub inline fn Candidate.score(self, l: Coordinate, a: Coordinate, b: Coordinate) -> i32 {
  @bias - i32(l) * @pull[0] - i32(a) * @pull[1] - i32(b) * @pull[2]
}

pub spec fn is_among(rival: Candidate, rivals: [Candidate]) -> Bool {
  any own in rivals { identical(own, rival) }
}

// Any real candidate's score is this small on the average shirt.
pub spec fn is_in_range(score: i32, per_shirt: F32) -> Bool {
  0.015 <= per_shirt <= 1.0 and (F64(score) * F64(per_shirt)).abs() <= 12e6
}
