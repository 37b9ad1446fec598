// Why the sieve's table is high enough in every cell.
part of sieve

spec fn Grid.is_regular(self) -> Bool {
  @stride[2] == 1 and @stride[1] == @last[2] + 1 and @stride[0] == (@last[1] + 1) * (@last[2] + 1)
}

spec fn Grid.cell(self, at: [i16; 3]) -> Int {
  @step(0, at[0]) * @stride[0] + @step(1, at[1]) * @stride[1] + @step(2, at[2]) * @stride[2]
}

spec fn loss_over(steps: Int, side: Side) -> Int {
  claim result >= 0

  gap = max(steps - 1, 0) << side
  gap * gap / unit
}

spec fn Grid.loss_along(self, axis: Int, from: i16, to: i16) -> Int {
  require 0 <= axis < 3

  loss_over((Int(@step(axis, to)) - @step(axis, from)).abs(), @side)
}

spec fn is_at_least(limits: [u16], cell: Int, least: Int) -> Bool {
  0 <= cell < limits.size and limits[cell] >= least
}

spec fn is_above(limits: [u16], others: [u16]) -> Bool {
  limits.size == others.size and every i, other in others { limits[i] >= other }
}

spec fn has_limits(
  limits: [u16],
  grid: Grid,
  blocks: [Block],
  scores: [Scores],
  shirts: Size,
) -> Bool {
  every i, block in blocks {
    every k in 0..lanes {
      i < scores.size
        and is_at_least(
          limits,
          grid.cell(block.color(k)),
          limit_for(
            block.lab[0][k],
            block.lab[1][k],
            block.lab[2][k],
            scores[i][k],
            1.0 / F32(shirts),
          ),
        )
    }
  }
}

proof fn limits_are_kept(
  limits: [u16],
  others: [u16],
  grid: Grid,
  blocks: [Block],
  scores: [Scores],
  shirts: Size,
) {
  require is_above(limits, others), has_limits(others, grid, blocks, scores, shirts)
  claim has_limits(limits, grid, blocks, scores, shirts)
}

// A cell's limit has taken in those of its nearest `count` neighbors each way.
spec fn takes_from(
  limit: u16,
  padded: [u16],
  cell: Int,
  stride: Int,
  steps: Int,
  count: Int,
  side: Side,
) -> Bool {
  every step in 0..count {
    limit + loss_over(step, side) >= (padded.get(cell + (steps - step) * stride) else 0)
      and limit + loss_over(step, side) >= (padded.get(cell + (steps + step) * stride) else 0)
  }
}

proof fn neighbor_is_taken(
  limit: u16,
  padded: [u16],
  from: Int,
  by_steps: Int,
  stride: Int,
  steps: Int,
  side: Side,
) {
  require takes_from(limit, padded, from + by_steps * stride, stride, steps, steps + 1, side)
  claim if by_steps.abs() <= steps {
    limit + loss_over(by_steps.abs(), side) >= (padded.get(steps * stride + from) else 0)
  }
}

proof fn loss_grows(fewer: Int, more: Int, side: Side) {
  require fewer <= more
  claim loss_over(fewer, side) <= loss_over(more, side) by { cases side }
}

// Each limit has gone along its axis. None was above `highest` to begin with.
spec fn is_spread(limits: [u16], before: [u16], grid: Grid, axis: Int, highest: Int) -> Bool {
  limits.size == before.size and 0 <= axis < 3 and every from in 0..limits.size {
    every by_steps in -grid.last[axis]..grid.last[axis] + 1 {
      if 0 <= from + by_steps * grid.stride[axis] < limits.size {
        limits[from + by_steps * grid.stride[axis]]
          >= min(before[from], highest) - loss_over(by_steps.abs(), grid.side)
      }
    }
  }
}

proof fn color_is_covered(
  sieve: Sieve,
  own: [u16],
  first: [u16],
  second: [u16],
  highest: Int,
  lab: Lab,
  held: i32,
  per_shirt: F32,
) {
  require sieve.grid.is_regular(),
    own.size == sieve.grid.size(),
    every limit in own { limit <= highest }
  require is_at_least(own, sieve.grid.cell(lab), limit_for(lab[0], lab[1], lab[2], held, per_shirt))
  require is_spread(first, own, sieve.grid, 0, highest),
    is_spread(second, first, sieve.grid, 1, highest),
    is_spread(sieve.limits, second, sieve.grid, 2, highest)
  claim sieve.covers(lab, held, per_shirt)

  (grid, limit) = (sieve.grid, limit_for(lab[0], lab[1], lab[2], held, per_shirt))
  prove every mean: [i16; 3] {
    is_at_least(
      sieve.limits,
      grid.cell(mean),
      limit
        - grid.loss_along(0, lab[0], mean[0])
        - grid.loss_along(1, lab[1], mean[1])
        - grid.loss_along(2, lab[2], mean[2]),
    )
  } by {
    (a, b) = ([mean[0], lab[1], lab[2]], [mean[0], mean[1], lab[2]])
    goes_along(first, own, grid, 0, highest, lab, a, limit)
    goes_along(second, first, grid, 1, highest, a, b, limit - grid.loss_along(0, lab[0], mean[0]))
    goes_along(
      sieve.limits,
      second,
      grid,
      2,
      highest,
      b,
      mean,
      limit - grid.loss_along(0, lab[0], mean[0]) - grid.loss_along(1, lab[1], mean[1]),
    )
  }
}

proof fn goes_along(
  limits: [u16],
  before: [u16],
  grid: Grid,
  axis: Int,
  highest: Int,
  from: [i16; 3],
  to: [i16; 3],
  limit: Int,
) {
  require is_spread(limits, before, grid, axis, highest),
    grid.is_regular(),
    before.size == grid.size()
  require limit <= highest, is_at_least(before, grid.cell(from), limit)
  require every other in 0..3 { other == axis or from[other] == to[other] }
  claim is_at_least(limits, grid.cell(to), limit - grid.loss_along(axis, from[axis], to[axis]))

  by_steps = Int(grid.step(axis, to[axis])) - grid.step(axis, from[axis])
  cell_is_inside(grid, to)
  prove grid.cell(to) == grid.cell(from) + by_steps * grid.stride[axis] by { cases axis }
  prove -grid.last[axis] <= by_steps <= grid.last[axis]
  limit_is_carried(limits, before, grid, axis, highest, grid.cell(from), by_steps)
}

proof fn limit_is_carried(
  limits: [u16],
  before: [u16],
  grid: Grid,
  axis: Int,
  highest: Int,
  from: Int,
  by_steps: Int,
) {
  require is_spread(limits, before, grid, axis, highest),
    -grid.last[axis] <= by_steps <= grid.last[axis]
  require 0 <= from < limits.size, 0 <= from + by_steps * grid.stride[axis] < limits.size
  claim limits[from + by_steps * grid.stride[axis]]
    >= min(before[from], highest) - loss_over(by_steps.abs(), grid.side)
}

proof fn cell_is_inside(grid: Grid, at: [i16; 3]) {
  require grid.is_regular()
  claim 0 <= grid.cell(at) < grid.size()

  prove grid.step(1, at[1]) * grid.stride[1] <= grid.last[1] * grid.stride[1]
  prove grid.step(0, at[0]) * grid.stride[0] <= grid.last[0] * grid.stride[0]
}
