// What follows from a candidate's numbers. The sums here are in F64, where they're as good as
// exact.
part of candidates

pub proof fn score_is_scaled(rival: Candidate, lab: Lab, per_shirt: F32) {
  require rival.is_for(per_shirt)
  claim (
    F64(rival.bias) * F64(per_shirt)
      - F64(lab[0]) * (F64(rival.pull[0]) * F64(per_shirt))
      - F64(lab[1]) * (F64(rival.pull[1]) * F64(per_shirt))
      - F64(lab[2]) * (F64(rival.pull[2]) * F64(per_shirt))
      - F64(rival.score(lab[0], lab[1], lab[2])) * F64(per_shirt)
  ).abs() <= 0.005
  claim is_in_range(rival.score(lab[0], lab[1], lab[2]), per_shirt)

  own = rival.score(lab[0], lab[1], lab[2])
  score = F64(rival.bias)
    - F64(lab[0]) * F64(rival.pull[0])
    - F64(lab[1]) * F64(rival.pull[1])
    - F64(lab[2]) * F64(rival.pull[2])
  prove (score - F64(own)).abs() <= 0.001
  prove (score * F64(per_shirt) - F64(own) * F64(per_shirt)).abs() <= 0.002
  prove every axis in 0..3 { (F64(rival.pull[axis]) * F64(per_shirt)).abs() <= 2307.0 }
  prove every axis in 0..3 {
    (F64(lab[axis]) * (F64(rival.pull[axis]) * F64(per_shirt))).abs() <= 2.66e6
  }
}

proof fn distances_expand(shown: [Lab], lab: Lab) {
  claim shown.sum(own => plain_distance(lab, own))
    == shown.size * plain_distance(lab, [0; 3])
      + shown.sum(own => plain_distance(own, [0; 3]))
      - 2 * (
        lab[0] * shown.sum(own => own[0]) + lab[1] * shown.sum(own => own[1])
          + lab[2] * shown.sum(own => own[2])
      )

  if shown.size > 0 { distances_expand(shown[..shown.size - 1], lab) }
}

proof fn sums_are_bounded(shown: [Lab]) {
  claim shown.sum(own => plain_distance(own, [0; 3]))
    <= 3 * max_coordinate * max_coordinate * shown.size
  claim every axis in 0..3 {
    shown.sum(own => own[axis]).abs() <= max_coordinate * shown.size
  }

  claim shown.sum(own => plain_distance(own, [0; 3]))
    == shown.sum(own => own[0] * own[0])
      + shown.sum(own => own[1] * own[1])
      + shown.sum(own => own[2] * own[2])
  claim every axis in 0..3 {
    shown.size * shown.sum(own => own[axis] * own[axis])
      >= shown.sum(own => own[axis]) * shown.sum(own => own[axis])
  } by {
    variance_is_positive(shown, axis)
  }

  if shown.size > 0 { sums_are_bounded(shown[..shown.size - 1]) }
}

proof fn variance_is_positive(shown: [Lab], axis: Int) {
  require 0 <= axis < 3
  claim shown.size * shown.sum(own => own[axis] * own[axis])
    >= shown.sum(own => own[axis]) * shown.sum(own => own[axis])

  if shown.last() is some(last) {
    rest = shown[..shown.size - 1]
    variance_is_positive(rest, axis)
    squares_are_positive(rest, axis, last[axis])
  }
}

proof fn squares_are_positive(shown: [Lab], axis: Int, from: Int) {
  require 0 <= axis < 3
  claim shown.sum(own => own[axis] * own[axis])
      - 2 * from * shown.sum(own => own[axis])
      + shown.size * from * from
    >= 0

  if shown.last() is some(last) { squares_are_positive(shown[..shown.size - 1], axis, from) }
}

proof fn numbers_are_sound(rival: Candidate, shirts: Int) {
  require 1 <= shirts <= max_shirts, rival.bias <= 3 * max_coordinate * max_coordinate * shirts
  require every axis in 0..3 {
    Int(rival.pull[axis]).abs() <= 2 * max_coordinate * shirts
      and identical(rival.mean[axis], mean_of(rival.pull[axis], per_pull(shirts)))
  }

  require 4 * shirts * rival.bias
    >= rival.pull[0] * rival.pull[0] + rival.pull[1] * rival.pull[1] + rival.pull[2] * rival.pull[2]
  claim rival.is_for(1.0 / F32(shirts))

  (count, per_shirt) = (F64(shirts), 1.0 / F32(shirts))
  mean_is_close(rival.pull[0], shirts)
  mean_is_close(rival.pull[1], shirts)
  mean_is_close(rival.pull[2], shirts)
  bias_is_close(rival.bias, shirts)
  exact_variance_is_positive(rival.bias, rival.pull[0], rival.pull[1], rival.pull[2], shirts)
  rounded_variance_is_close(
    F64(rival.bias) / count,
    F64(rival.bias) * F64(per_shirt),
    [F64(rival.pull[0]) / count, F64(rival.pull[1]) / count, F64(rival.pull[2]) / count],
    rival.mean,
  )
}

proof fn mean_is_close(pull: Pull, shirts: Int) {
  require 1 <= shirts <= max_shirts, Int(pull).abs() <= 2 * max_coordinate * shirts
  claim (2.0 * F64(mean_of(pull, per_pull(shirts))) - F64(pull) / F64(shirts)).abs() <= 0.0006
  claim (2.0 * F64(mean_of(pull, per_pull(shirts))) - F64(pull) * F64(1.0 / F32(shirts))).abs()
    <= 0.0006

  claim mean_of(pull, per_pull(shirts)).abs() <= 1153.0

  prove -2304 * shirts <= pull <= 2304 * shirts
}

proof fn bias_is_close(bias: Bias, shirts: Int) {
  require 1 <= shirts <= max_shirts, bias <= 3 * max_coordinate * max_coordinate * shirts
  claim 0.015 <= 1.0 / F32(shirts) <= 1.0 by { cases shirts }
  claim (F64(bias) * F64(1.0 / F32(shirts)) - F64(bias) / F64(shirts)).abs() <= 0.6 by {
    cases shirts
  }

  claim 0.0 <= F64(bias) / F64(shirts) <= 3.99e6
}

proof fn exact_variance_is_positive(bias: Bias, l: Pull, a: Pull, b: Pull, shirts: Int) {
  require 1 <= shirts <= max_shirts, 4 * shirts * bias >= l * l + a * a + b * b
  claim 4.0 * (F64(bias) / F64(shirts))
    >= F64(l) / F64(shirts) * (F64(l) / F64(shirts))
      + F64(a) / F64(shirts) * (F64(a) / F64(shirts))
      + F64(b) / F64(shirts) * (F64(b) / F64(shirts))
      - 0.1

  (more, less) = (4 * shirts * bias, l * l + a * a + b * b)
  wholes_keep_order(less, more)
}

proof fn wholes_keep_order(less: Int, more: Int) {
  require 0 <= less <= more <= 1 << 36
  claim F64(less) <= F64(more) + 0.001
}

proof fn rounded_variance_is_close(bias: F64, scaled: F64, pull: [F64; 3], mean: [F32; 3]) {
  require 0.0 <= bias <= 3.99e6, (scaled - bias).abs() <= 0.6
  require every axis in 0..3 {
    mean[axis].abs() <= 1153.0 and (2.0 * F64(mean[axis]) - pull[axis]).abs() <= 0.0006
  }

  require 4.0 * bias >= pull[0] * pull[0] + pull[1] * pull[1] + pull[2] * pull[2] - 0.1
  claim scaled - F64(mean[0]) * mean[0] - F64(mean[1]) * mean[1] - F64(mean[2]) * mean[2] >= -4.0
  claim scaled <= 4e6

  prove every axis in 0..3 { pull[axis].abs() <= 2307.0 }
  prove every axis in 0..3 {
    (4.0 * (F64(mean[axis]) * mean[axis]) - pull[axis] * pull[axis]).abs() <= 3.0
  }
}
