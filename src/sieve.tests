import random
import ./matches { Matches, in_lists }
import ./plain { Spread, candidates_of, random_colors }
import ./targets { Target, Targets }

test "a recipe that matches or beats some color's distance always passes" (
  seed: Int,
  spreads: [Spread; 2],
  is_fine: Bool,
) {
  var rng = random.new(seed)
  shirts = [1, 2, 5, 64][rng.below(4)]
  colors = random_colors(edit rng, 1 + rng.below(40), spreads[0])
  (known, tried) = (
    List.filled_by(shirts, _ => random_colors(edit rng, 8, spreads[1])),
    List.filled_by(shirts, _ => random_colors(edit rng, row_size, spreads[1])),
  )

  targets = Frozen.of(Targets.new(colors.map(lab => Target { lab, weight: 1 })))
  rivals = candidates_of(known)
  var found = Matches.sampled(targets, shirts, rivals)
  found.add(in_lists(rivals))

  // The largest grids take too long to make in a test.
  is_small = spreads[0].reach * spreads[0].step < 100 and spreads[1].reach * spreads[1].step < 100
  sieve = found.sieve_with(if not is_small { 6 } else if is_fine { 4 } else { 5 })
  passed = passes_of(sieve, tried)
  for lab in colors {
    held = plain.nearest(lab, known).1
    for k in 0..row_size {
      if tried.sum(shirt => color.distance(lab, shirt[k])) <= held {
        expect ((passed >> k) & 1) == 1
      }
    }
  }
}

fn passes_of(sieve: Sieve, tried: [List<color.Lab>]) -> u32 {
  var mean = [[F32(0.0); row_size]; 3], squares = [F32(0.0); row_size]
  for k, rival in candidates_of(tried) {
    for axis in 0..3 { mean[axis][k] = rival.mean[axis] }
    squares[k] = F32(rival.bias) * (1.0 / F32(tried.size))
  }

  sieve.passes(mean, squares)
}

test "one that's far away, or very different on two shirts, doesn't" {
  targets = Frozen.of(Targets.new([Target { lab: [500, 0, 0], weight: 1 }]))
  found = Matches.sampled(targets, 2, candidates_of([[[510, 0, 0]], [[510, 0, 0]]]))
  tried: List<List<color.Lab>> = [
    [[505, 0, 0], [600, 0, 0], [400, 0, 0]],
    [[505, 0, 0], [600, 0, 0], [600, 0, 0]],
  ]
  expect (passes_of(found.sieve_with(4), tried) & 0b111) == 0b001
}
