// Why the caps' margin is enough. The sums here are in F64, where they're as good as exact.
part of caps

// The part of a color's distance, less a plane with this slope, that comes from one axis.
spec fn bowl(at: F64, center: F64) -> F64 { at * (at - 2.0 * center) }

// How high a plane with this slope has to be to reach a color's distance on the average shirt.
spec fn reach(slope: [F32; 3], lab: Lab, score: i32, per_shirt: F32) -> F64 {
  F64(score) * F64(per_shirt)
    + bowl(F32(lab[0]), slope[0])
    + bowl(F32(lab[1]), slope[1])
    + bowl(F32(lab[2]), slope[2])
}

spec fn is_usable(slope: [F32; 3]) -> Bool {
  slope[0].abs() <= max_slope and slope[1].abs() <= max_slope and slope[2].abs() <= max_slope
}

// How high the code finds that plane to be.
spec fn rounded_reach(slope: [F32; 3], lab: Lab, score: i32, per_shirt: F32) -> F32 {
  (l, a, b) = (F32(lab[0]), F32(lab[1]), F32(lab[2]))
  height_at(l, a, b, distance_at(l, a, b, score, per_shirt), slope[0], slope[1], slope[2])
}

proof fn reach_is_close(slope: [F32; 3], lab: Lab, score: i32, per_shirt: F32) {
  require is_usable(slope),
    0.015 <= per_shirt <= 1.0,
    (F64(score) * F64(per_shirt)).abs() <= 12.01e6
  claim (
    F64(rounded_reach(slope, lab, score, per_shirt)) - reach(slope, lab, score, per_shirt)
  ).abs() <= 8.0
  claim rounded_reach(slope, lab, score, per_shirt).abs() <= 31e6

  (l, a, b) = (F32(lab[0]), F32(lab[1]), F32(lab[2]))
  distance_is_close(l, a, b, score, per_shirt)
}

proof fn distance_is_close(l: F32, a: F32, b: F32, score: i32, per_shirt: F32) {
  require l.abs() <= 1152.01, a.abs() <= 1152.01, b.abs() <= 1152.01
  require 0.015 <= per_shirt <= 1.0, (F64(score) * F64(per_shirt)).abs() <= 12.01e6
  claim (
    F64(distance_at(l, a, b, score, per_shirt))
      - (F64(score) * F64(per_shirt) + F64(l) * F64(l) + F64(a) * F64(a) + F64(b) * F64(b))
  ).abs() <= 3.0
  claim distance_at(l, a, b, score, per_shirt).abs() <= 16e6
}

// The cap is well above a height. No candidate's distance is as high as 31 million.
spec fn is_cleared(cap: Cap, height: F32) -> Bool {
  if not is_usable(cap.slope) or not height >= -31e6 { return true }
  if height > 31e6 { cap.height >= 31e6 } else { F64(cap.height) >= F64(height) + 19.5 }
}

spec fn clears(cap: Cap, samples: Samples) -> Bool {
  is_usable(cap.slope) and every k in 0..lanes {
    is_cleared(cap, samples.height(k, cap.slope[0], cap.slope[1], cap.slope[2]))
  }
}

spec fn are_samples_of(samples: Samples, block: Block, scores: Scores, per_shirt: F32) -> Bool {
  every k in 0..lanes {
    (every axis in 0..3 { identical(samples.lab[axis][k], F32(block.lab[axis][k])) })
      and identical(
        samples.distance[k],
        distance_at(
          F32(block.lab[0][k]),
          F32(block.lab[1][k]),
          F32(block.lab[2][k]),
          scores[k],
          per_shirt,
        ),
      )
  }
}

proof fn margin_clears(slope: [F32; 3], top: F32, height: F32) {
  require not top.is_nan(), not height > top
  claim is_cleared(
    Cap { slope, height: with_margin(top, slope[0], slope[1], slope[2]) },
    height,
  ) by {
    cases top > 32e6
  }
}

// Part of the margin pays for the rounding in fitting a cap.
proof fn cleared_is_covered(cap: Cap, lab: Lab, score: i32, per_shirt: F32) {
  require is_usable(cap.slope), is_cleared(cap, rounded_reach(cap.slope, lab, score, per_shirt))
  claim cap.covers(lab, score, per_shirt)

  prove every own: i32 {
    if own <= score and is_in_range(own, per_shirt) {
      F64(cap.height) >= reach(cap.slope, lab, own, per_shirt) + 11.0
    }
  } by {
    lower_score_is_covered(cap, lab, score, own, per_shirt)
  }
}

proof fn lower_score_is_covered(cap: Cap, lab: Lab, score: i32, own: i32, per_shirt: F32) {
  require is_usable(cap.slope), is_cleared(cap, rounded_reach(cap.slope, lab, score, per_shirt))
  require own <= score, is_in_range(own, per_shirt)
  claim F64(cap.height) >= reach(cap.slope, lab, own, per_shirt) + 11.0

  (height, wanted) =
    (rounded_reach(cap.slope, lab, score, per_shirt), reach(cap.slope, lab, own, per_shirt))
  prove wanted.abs() <= 30.2e6
  prove F64(own) * F64(per_shirt) <= F64(score) * F64(per_shirt) + 0.001
  if F64(score) * F64(per_shirt) <= 12.01e6 {
    reach_is_close(cap.slope, lab, score, per_shirt)
    prove wanted <= reach(cap.slope, lab, score, per_shirt) + 0.01
    prove F64(height) >= wanted - 8.1
  } else {
    prove (F64(height) - reach(cap.slope, lab, score, per_shirt)).abs() <= 2000.0
    prove wanted <= reach(cap.slope, lab, score, per_shirt) - 9000.0
    prove F64(height) >= wanted - 8.1
  }
}

// Along one axis, the bowl is no lower at a color in the box than where `lower` looks.
proof fn axis_is_bounded(
  lowest: F32,
  mean: F32,
  slope: F32,
  low: F32,
  high: F32,
  value: Coordinate,
  pull: F64,
) {
  require lowest.abs() <= 22e6, slope.abs() <= max_slope, mean.abs() <= 1153.0
  require -1152.01 <= low <= F32(value) <= high <= 1152.01
  require (2.0 * F64(mean) - pull).abs() <= 0.0006
  claim F64(lower(lowest, mean + slope, low, high))
    <= F64(lowest) + bowl(F32(value), slope) - F64(value) * pull + 2.5 + 6e-8 * F64(lowest.abs())
  claim (F64(lower(lowest, mean + slope, low, high)) - F64(lowest)).abs() <= 8.8e6

  center = mean + slope
  at = nearest_to(center, low, high)
  prove at.abs() <= 1152.01 and center.abs() <= 3202.0
  prove bowl(at, center) <= bowl(F32(value), center) + 0.001
  prove (F64(lower(lowest, center, low, high)) - F64(lowest) - bowl(at, center)).abs()
    <= 1.1 + 6e-8 * F64(lowest.abs())
  prove (bowl(F32(value), center) - (bowl(F32(value), slope) - F64(value) * pull)).abs() <= 1.39
}

// The rest of the margin pays for the rounding in testing a candidate.
proof fn contender_is_open(
  cap: Cap,
  low: [F32; 3],
  high: [F32; 3],
  rival: Candidate,
  lab: Lab,
  held: i32,
  per_shirt: F32,
) {
  require cap.covers(lab, held, per_shirt), is_contender(rival, lab, held, per_shirt)
  require every axis in 0..3 {
    -1152.01 <= low[axis] <= F32(lab[axis]) <= high[axis] <= 1152.01
  }

  claim lowest_point(cap, low, high, rival, per_shirt) <= cap.height

  own = rival.score(lab[0], lab[1], lab[2])
  candidates.score_is_scaled(rival, lab, per_shirt)
  prove is_usable(cap.slope) and F64(cap.height) >= reach(cap.slope, lab, own, per_shirt) + 11.0
  start = F32(rival.bias) * per_shirt
  prove (F64(start) - F64(rival.bias) * F64(per_shirt)).abs() <= 0.5
  prove start.abs() <= 4.1e6
  pull = [
    F64(rival.pull[0]) * F64(per_shirt),
    F64(rival.pull[1]) * F64(per_shirt),
    F64(rival.pull[2]) * F64(per_shirt),
  ]
  axis_is_bounded(start, rival.mean[0], cap.slope[0], low[0], high[0], lab[0], pull[0])
  first = lower(start, rival.mean[0] + cap.slope[0], low[0], high[0])
  prove first.abs() <= 13e6
  axis_is_bounded(first, rival.mean[1], cap.slope[1], low[1], high[1], lab[1], pull[1])
  second = lower(first, rival.mean[1] + cap.slope[1], low[1], high[1])
  prove second.abs() <= 22e6
  axis_is_bounded(second, rival.mean[2], cap.slope[2], low[2], high[2], lab[2], pull[2])
  third = lower(second, rival.mean[2] + cap.slope[2], low[2], high[2])
  bowls = [
    bowl(F32(lab[0]), cap.slope[0]),
    bowl(F32(lab[1]), cap.slope[1]),
    bowl(F32(lab[2]), cap.slope[2]),
  ]
  pulled = [F64(lab[0]) * pull[0], F64(lab[1]) * pull[1], F64(lab[2]) * pull[2]]
  errors_add_up(
    F64(rival.bias) * F64(per_shirt),
    F64(own) * F64(per_shirt),
    [start, first, second, third],
    bowls,
    pulled,
    cap.height,
  )
}

proof fn errors_add_up(
  bias: F64,
  held: F64,
  sums: [F32; 4],
  bowls: [F64; 3],
  pulled: [F64; 3],
  height: F32,
) {
  require 0.0 <= bias <= 4e6, held.abs() <= 12e6, (F64(sums[0]) - bias).abs() <= 0.5
  require sums[0].abs() <= 4.1e6, sums[1].abs() <= 13e6, sums[2].abs() <= 22e6
  require every axis in 0..3 {
    bowls[axis].abs() <= 1e8
      and pulled[axis].abs() <= 1e9
      and F64(sums[axis + 1])
        <= F64(sums[axis]) + bowls[axis] - pulled[axis] + 2.5 + 6e-8 * F64(sums[axis].abs())
  }

  require bias - pulled[0] - pulled[1] - pulled[2] <= held + 0.01
  require F64(height) >= held + bowls[0] + bowls[1] + bowls[2] + 11.0
  claim sums[3] <= height
}

spec fn lowest_point(
  cap: Cap,
  low: [F32; 3],
  high: [F32; 3],
  rival: Candidate,
  per_shirt: F32,
) -> F32 {
  first = lower(F32(rival.bias) * per_shirt, rival.mean[0] + cap.slope[0], low[0], high[0])
  second = lower(first, rival.mean[1] + cap.slope[1], low[1], high[1])
  lower(second, rival.mean[2] + cap.slope[2], low[2], high[2])
}

spec fn column(rows: [Row; 3], k: Int) -> [F32; 3] {
  require 0 <= k < lanes

  [rows[0][k], rows[1][k], rows[2][k]]
}
