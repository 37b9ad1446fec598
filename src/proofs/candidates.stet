// What follows from a candidate's numbers. The sums here are in F64, where they're as good as
// exact.
part of candidates

pub proof fn score_is_scaled(rival: Candidate, lab: Lab, per_shirt: F32) {
  require rival.is_for(per_shirt)
  claim (
    F64(rival.bias) * F64(per_shirt)
      - F64(lab[0]) * (F64(rival.pull[0]) * F64(per_shirt))
      - F64(lab[1]) * (F64(rival.pull[1]) * F64(per_shirt))
      - F64(lab[2]) * (F64(rival.pull[2]) * F64(per_shirt))
      - F64(rival.score(lab[0], lab[1], lab[2])) * F64(per_shirt)
  ).abs() <= 0.005
  claim is_in_range(rival.score(lab[0], lab[1], lab[2]), per_shirt)

  own = rival.score(lab[0], lab[1], lab[2])
  score = F64(rival.bias)
    - F64(lab[0]) * F64(rival.pull[0])
    - F64(lab[1]) * F64(rival.pull[1])
    - F64(lab[2]) * F64(rival.pull[2])
  prove (score - F64(own)).abs() <= 0.001
  prove (score * F64(per_shirt) - F64(own) * F64(per_shirt)).abs() <= 0.002
  prove every axis in 0..3 { (F64(rival.pull[axis]) * F64(per_shirt)).abs() <= 2307.0 }
  prove every axis in 0..3 {
    (F64(lab[axis]) * (F64(rival.pull[axis]) * F64(per_shirt))).abs() <= 2.66e6
  }
}
