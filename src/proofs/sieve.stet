// Why the sieve's table is high enough in every cell.
part of sieve

spec fn Grid.is_regular(self) -> Bool {
  @stride[2] == 1 and @stride[1] == @last[2] + 1 and @stride[0] == (@last[1] + 1) * (@last[2] + 1)
}

spec fn Grid.cell(self, at: [i16; 3]) -> Int {
  @step(0, at[0]) * @stride[0] + @step(1, at[1]) * @stride[1] + @step(2, at[2]) * @stride[2]
}

spec fn loss_over(steps: Int, side: Side) -> Int {
  claim result >= 0

  gap = max(steps - 1, 0) << side
  gap * gap / unit
}

spec fn Grid.loss_along(self, axis: Int, from: i16, to: i16) -> Int {
  require 0 <= axis < 3

  loss_over((Int(@step(axis, to)) - @step(axis, from)).abs(), @side)
}

spec fn is_at_least(limits: [u16], cell: Int, least: Int) -> Bool {
  0 <= cell < limits.size and limits[cell] >= least
}

spec fn is_above(limits: [u16], others: [u16]) -> Bool {
  limits.size == others.size and every i, other in others { limits[i] >= other }
}

spec fn has_limits(
  limits: [u16],
  grid: Grid,
  blocks: [Block],
  scores: [Scores],
  shirts: Size,
) -> Bool {
  every i, block in blocks {
    every k in 0..lanes {
      i < scores.size
        and is_at_least(
          limits,
          grid.cell(block.color(k)),
          limit_for(
            block.lab[0][k],
            block.lab[1][k],
            block.lab[2][k],
            scores[i][k],
            1.0 / F32(shirts),
          ),
        )
    }
  }
}

proof fn limits_are_kept(
  limits: [u16],
  others: [u16],
  grid: Grid,
  blocks: [Block],
  scores: [Scores],
  shirts: Size,
) {
  require is_above(limits, others), has_limits(others, grid, blocks, scores, shirts)
  claim has_limits(limits, grid, blocks, scores, shirts)
}

// A cell's limit has taken in those of its nearest `count` neighbors each way.
spec fn takes_from(
  limit: u16,
  padded: [u16],
  cell: Int,
  stride: Int,
  steps: Int,
  count: Int,
  side: Side,
) -> Bool {
  every step in 0..count {
    limit + loss_over(step, side) >= (padded.get(cell + (steps - step) * stride) else 0)
      and limit + loss_over(step, side) >= (padded.get(cell + (steps + step) * stride) else 0)
  }
}

proof fn neighbor_is_taken(
  limit: u16,
  padded: [u16],
  from: Int,
  by_steps: Int,
  stride: Int,
  steps: Int,
  side: Side,
) {
  require takes_from(limit, padded, from + by_steps * stride, stride, steps, steps + 1, side)
  claim if by_steps.abs() <= steps {
    limit + loss_over(by_steps.abs(), side) >= (padded.get(steps * stride + from) else 0)
  }
}

proof fn loss_grows(fewer: Int, more: Int, side: Side) {
  require fewer <= more
  claim loss_over(fewer, side) <= loss_over(more, side)
}

// Each limit has gone along its axis. None was above `highest` to begin with.
spec fn is_spread(limits: [u16], before: [u16], grid: Grid, axis: Int, highest: Int) -> Bool {
  limits.size == before.size and 0 <= axis < 3 and every from in 0..limits.size {
    every by_steps in -grid.last[axis]..grid.last[axis] + 1 {
      if 0 <= from + by_steps * grid.stride[axis] < limits.size {
        limits[from + by_steps * grid.stride[axis]]
          >= min(before[from], highest) - loss_over(by_steps.abs(), grid.side)
      }
    }
  }
}

proof fn color_is_covered(
  sieve: Sieve,
  own: [u16],
  first: [u16],
  second: [u16],
  highest: Int,
  lab: Lab,
  held: i32,
  per_shirt: F32,
) {
  require sieve.grid.is_regular(),
    own.size == sieve.grid.size(),
    every limit in own { limit <= highest }
  require is_at_least(own, sieve.grid.cell(lab), limit_for(lab[0], lab[1], lab[2], held, per_shirt))
  require is_spread(first, own, sieve.grid, 0, highest),
    is_spread(second, first, sieve.grid, 1, highest),
    is_spread(sieve.limits, second, sieve.grid, 2, highest)
  claim sieve.covers(lab, held, per_shirt)

  (grid, limit) = (sieve.grid, limit_for(lab[0], lab[1], lab[2], held, per_shirt))
  prove every mean: [i16; 3] {
    is_at_least(
      sieve.limits,
      grid.cell(mean),
      limit
        - grid.loss_along(0, lab[0], mean[0])
        - grid.loss_along(1, lab[1], mean[1])
        - grid.loss_along(2, lab[2], mean[2]),
    )
  } by {
    (a, b) = ([mean[0], lab[1], lab[2]], [mean[0], mean[1], lab[2]])
    goes_along(first, own, grid, 0, highest, lab, a, limit)
    goes_along(second, first, grid, 1, highest, a, b, limit - grid.loss_along(0, lab[0], mean[0]))
    goes_along(
      sieve.limits,
      second,
      grid,
      2,
      highest,
      b,
      mean,
      limit - grid.loss_along(0, lab[0], mean[0]) - grid.loss_along(1, lab[1], mean[1]),
    )
  }
}

proof fn goes_along(
  limits: [u16],
  before: [u16],
  grid: Grid,
  axis: Int,
  highest: Int,
  from: [i16; 3],
  to: [i16; 3],
  limit: Int,
) {
  require is_spread(limits, before, grid, axis, highest),
    grid.is_regular(),
    before.size == grid.size()
  require limit <= highest, is_at_least(before, grid.cell(from), limit)
  require every other in 0..3 { other == axis or from[other] == to[other] }
  claim is_at_least(limits, grid.cell(to), limit - grid.loss_along(axis, from[axis], to[axis]))

  by_steps = Int(grid.step(axis, to[axis])) - grid.step(axis, from[axis])
  cell_is_inside(grid, to)
  limit_is_carried(limits, before, grid, axis, highest, grid.cell(from), by_steps)
}

proof fn limit_is_carried(
  limits: [u16],
  before: [u16],
  grid: Grid,
  axis: Int,
  highest: Int,
  from: Int,
  by_steps: Int,
) {
  require is_spread(limits, before, grid, axis, highest),
    -grid.last[axis] <= by_steps <= grid.last[axis]
  require 0 <= from < limits.size, 0 <= from + by_steps * grid.stride[axis] < limits.size
  claim limits[from + by_steps * grid.stride[axis]]
    >= min(before[from], highest) - loss_over(by_steps.abs(), grid.side)
}

proof fn cell_is_inside(grid: Grid, at: [i16; 3]) {
  require grid.is_regular()
  claim 0 <= grid.cell(at) < grid.size()
}

// A cell and a variance, as far as `passes` has got with them after some axes.
spec fn Grid.cell_of_mean(self, mean: [F32; 3], axes: Int) -> Int {
  (if axes > 0 { @step(0, whole(mean[0])) * @stride[0] } else { 0 })
    + (if axes > 1 { @step(1, whole(mean[1])) * @stride[1] } else { 0 })
    + (if axes > 2 { @step(2, whole(mean[2])) * @stride[2] } else { 0 })
}

spec fn variance_of(mean: [F32; 3], squares: F32, axes: Int) -> F32 {
  first = if axes > 0 { mean[0].mul_add(-mean[0], squares) } else { squares }
  second = if axes > 1 { mean[1].mul_add(-mean[1], first) } else { first }
  if axes > 2 { mean[2].mul_add(-mean[2], second) } else { second }
}

proof fn some_contender_passes(
  sieve: Sieve,
  rival: Candidate,
  per_shirt: F32,
  squares: F32,
  limit: u16,
) {
  require sieve.must_pass(rival, per_shirt),
    (F64(squares) - F64(rival.bias) * F64(per_shirt)).abs() <= 1.5
  require sieve.limits.get(sieve.grid.cell_of_mean(rival.mean, 3)) == limit
  claim is_below(variance_of(rival.mean, squares, 3), limit)

  prove every lab: Lab {
    every held: i32 {
      if sieve.covers(lab, held, per_shirt) and is_contender(rival, lab, held, per_shirt) {
        is_below(variance_of(rival.mean, squares, 3), limit)
      }
    }
  } by {
    contender_passes(sieve, rival, lab, held, per_shirt, squares, limit)
  }
}

// The sums from here on are in F64, where they're as good as exact.
spec fn square(value: F64) -> F64 { value * value }

spec fn true_variance(rival: Candidate, per_shirt: F32) -> F64 {
  F64(rival.bias) * F64(per_shirt)
    - square(rival.mean[0])
    - square(rival.mean[1])
    - square(rival.mean[2])
}

spec fn true_distance(lab: Lab, score: i32, per_shirt: F32) -> F64 {
  F64(score) * F64(per_shirt) + square(F64(lab[0])) + square(F64(lab[1])) + square(F64(lab[2]))
}

proof fn contender_passes(
  sieve: Sieve,
  rival: Candidate,
  lab: Lab,
  held: i32,
  per_shirt: F32,
  squares: F32,
  limit: u16,
) {
  require sieve.covers(lab, held, per_shirt), is_contender(rival, lab, held, per_shirt)
  require (F64(squares) - F64(rival.bias) * F64(per_shirt)).abs() <= 1.5
  require sieve.limits.get(sieve.grid.cell_of_mean(rival.mean, 3)) == limit
  claim is_below(variance_of(rival.mean, squares, 3), limit)

  (grid, at) = (sieve.grid, [whole(rival.mean[0]), whole(rival.mean[1]), whole(rival.mean[2])])
  (own, start) =
    (rival.score(lab[0], lab[1], lab[2]), limit_for(lab[0], lab[1], lab[2], held, per_shirt))
  (l, a, b) = (
    grid.loss_along(0, lab[0], at[0]),
    grid.loss_along(1, lab[1], at[1]),
    grid.loss_along(2, lab[2], at[2]),
  )
  prove is_at_least(sieve.limits, grid.cell(at), start - l - a - b)
  candidates.score_is_scaled(rival, lab, per_shirt)
  limit_is_above(lab, held, own, per_shirt)
  distance_is_split(rival, lab, per_shirt)
  variance_is_close(rival, per_shirt, squares)
  loss_is_real(grid, 0, lab[0], rival.mean[0])
  loss_is_real(grid, 1, lab[1], rival.mean[1])
  loss_is_real(grid, 2, lab[2], rival.mean[2])
  gaps = [
    square(F64(lab[0]) - rival.mean[0]),
    square(F64(lab[1]) - rival.mean[1]),
    square(F64(lab[2]) - rival.mean[2]),
  ]
  errors_add_up(
    true_distance(lab, own, per_shirt),
    true_variance(rival, per_shirt),
    gaps,
    variance_of(rival.mean, squares, 3),
    start,
    l,
    a,
    b,
    limit,
  )
}

proof fn errors_add_up(
  distance: F64,
  variance: F64,
  gaps: [F64; 3],
  rounded: F32,
  start: i32,
  l: Int,
  a: Int,
  b: Int,
  limit: u16,
) {
  require distance.abs() <= 17e6, -4.01 <= variance <= 4.1e6, (F64(rounded) - variance).abs() <= 3.0
  require every gap in gaps { 0.0 <= gap <= 6e6 }
  require 0 <= l <= 1 << 20, 0 <= a <= 1 << 20, 0 <= b <= 1 << 20, limit >= start - l - a - b
  require 256.0 * F64(l) <= gaps[0] + 0.1,
    256.0 * F64(a) <= gaps[1] + 0.1,
    256.0 * F64(b) <= gaps[2] + 0.1
  require distance >= variance + gaps[0] + gaps[1] + gaps[2] - 2.2,
    256.0 * F64(start) >= distance + 9.0
  claim is_below(rounded, limit)
}

// Part of `rounding` pays for the floats in making the table.
proof fn limit_is_above(lab: Lab, held: i32, own: i32, per_shirt: F32) {
  require own <= held, candidates.is_in_range(own, per_shirt)
  claim 256.0 * F64(limit_for(lab[0], lab[1], lab[2], held, per_shirt))
    >= true_distance(lab, own, per_shirt) + 9.0
  claim true_distance(lab, own, per_shirt).abs() <= 16e6

  (l, a, b) = (F32(lab[0]), F32(lab[1]), F32(lab[2]))
  (scaled, squares) = (F32(held) * per_shirt, l * l + a * a + b * b)
  prove (F64(squares) - (square(F64(lab[0])) + square(F64(lab[1])) + square(F64(lab[2])))).abs()
    <= 1.3
  prove 0.0 <= squares <= 3.99e6
  prove F64(own) * F64(per_shirt) <= F64(held) * F64(per_shirt) + 0.001
  prove (F64(scaled) - F64(held) * F64(per_shirt)).abs()
      <= 0.01 + 1.21e-7 * (F64(held) * F64(per_shirt)).abs() by {
    cases held >= 0
  }

  prove F64(scaled) >= F64(own) * F64(per_shirt) - 1.6 by {
    cases F64(held) * F64(per_shirt) > 12.01e6
  }

  prove scaled.abs() <= 3e9
  units = (scaled + squares + rounding) / F32(unit)
  prove 256.0 * F64(units) >= true_distance(lab, own, per_shirt) + 9.5 by { cases scaled > 12.1e6 }
  prove F64(units.to_int_clamped(0, 65_534) + 1) >= F64(units) - 0.0001
    or units.to_int_clamped(0, 65_534) == 65_534
}

// A distance is the variance, and the square of the gap to the mean on each axis.
proof fn distance_is_split(rival: Candidate, lab: Lab, per_shirt: F32) {
  require rival.is_for(per_shirt)
  claim true_distance(lab, rival.score(lab[0], lab[1], lab[2]), per_shirt)
    >= true_variance(rival, per_shirt)
      + square(F64(lab[0]) - rival.mean[0])
      + square(F64(lab[1]) - rival.mean[1])
      + square(F64(lab[2]) - rival.mean[2])
      - 2.2

  candidates.score_is_scaled(rival, lab, per_shirt)
  pull = [
    F64(rival.pull[0]) * F64(per_shirt),
    F64(rival.pull[1]) * F64(per_shirt),
    F64(rival.pull[2]) * F64(per_shirt),
  ]
  sums_are_split(
    F64(rival.bias) * F64(per_shirt),
    F64(rival.score(lab[0], lab[1], lab[2])) * F64(per_shirt),
    [F64(lab[0]), F64(lab[1]), F64(lab[2])],
    rival.mean,
    pull,
  )
}

proof fn sums_are_split(bias: F64, score: F64, at: [F64; 3], mean: [F32; 3], pull: [F64; 3]) {
  require 0.0 <= bias <= 4e6, score.abs() <= 12e6
  require every axis in 0..3 {
    at[axis].abs() <= 1152.01
      and mean[axis].abs() <= 1153.0
      and (2.0 * F64(mean[axis]) - pull[axis]).abs() <= 0.0006
  }

  require (bias - at[0] * pull[0] - at[1] * pull[1] - at[2] * pull[2] - score).abs() <= 0.005
  claim score + square(at[0]) + square(at[1]) + square(at[2])
    >= bias
      - square(mean[0])
      - square(mean[1])
      - square(mean[2])
      + square(at[0] - mean[0])
      + square(at[1] - mean[1])
      + square(at[2] - mean[2])
      - 2.2

  prove every axis in 0..3 { pull[axis].abs() <= 2307.0 }
  prove every axis in 0..3 {
    (
      square(at[axis]) - at[axis] * pull[axis] + square(mean[axis]) - square(at[axis] - mean[axis])
    ).abs() <= 0.7
  }
}

proof fn variance_is_close(rival: Candidate, per_shirt: F32, squares: F32) {
  require rival.is_for(per_shirt), (F64(squares) - F64(rival.bias) * F64(per_shirt)).abs() <= 1.5
  claim (F64(variance_of(rival.mean, squares, 3)) - true_variance(rival, per_shirt)).abs() <= 3.0
  claim -4.01 <= true_variance(rival, per_shirt) <= 4.1e6

  prove squares.abs() <= 4.01e6
}

// A color and a mean that are some cells apart have the cells between them as a gap.
proof fn loss_is_real(grid: Grid, axis: Int, value: Coordinate, mean: F32) {
  require 0 <= axis < 3, mean.abs() <= 1153.0
  claim 256.0 * F64(grid.loss_along(axis, value, whole(mean))) <= square(F64(value) - mean) + 0.1
  claim grid.loss_along(axis, value, whole(mean)) <= 1 << 20
    and 0.0 <= square(F64(value) - mean) <= 6e6

  steps = (Int(grid.step(axis, whole(mean))) - grid.step(axis, value)).abs()
  gap = max(steps - 1, 0) << grid.side
  prove (F64(whole(mean)) - mean).abs() <= 1.000_001
  gap_is_real(gap, value, whole(mean), mean)
}

proof fn gap_is_real(gap: Int, value: Coordinate, near: i16, mean: F32) {
  require mean.abs() <= 1153.0,
    (F64(near) - mean).abs() <= 1.000_001,
    gap == 0 or 0 < gap < (Int(near) - value).abs()
  claim gap <= 2400 and 256.0 * F64(gap * gap / unit) <= square(F64(value) - mean) + 0.1

  prove gap <= 2400
  prove F64(gap) <= (F64(value) - mean).abs() + 0.000_002
  prove (F64(gap * gap) - square(F64(gap))).abs() <= 0.001
  prove 256.0 * F64(gap * gap / unit) <= F64(gap * gap) + 0.001
}
