import random

fn plain_paeth(left: u8, up: u8, corner: u8) -> u8 {
  guess = Int(left) + up - corner
  (to_left, to_up, to_corner) = ((guess - left).abs(), (guess - up).abs(), (guess - corner).abs())
  if to_left <= min(to_up, to_corner) { left } else if to_up <= to_corner { up } else { corner }
}

fn plain_undo(filter: u8, edit row: [u8], above: [u8], step: Int) {
  for i in 0..row.size {
    (left, corner): (u8, u8) = if i < step { (0, 0) } else { (row[i - step], above[i - step]) }
    row[i] +%= [
      0,
      left,
      above[i],
      u8((Int(left) + above[i]) / 2),
      plain_paeth(left, above[i], corner),
    ][filter]
  }
}

test "the guess is Paeth's for any three bytes" (left: u8, up: u8) {
  for corner in 0..256 {
    expect paeth(left, up, u8(corner)) == plain_paeth(left, up, u8(corner))
  }
}

test "rows are unfiltered as the plain version does, with or without flat stretches" (seed: Int) {
  var rng = random.new(seed)
  (step, width, noise) =
    ([1, 2, 3, 4, 6, 8][rng.below(6)], 1 + rng.below(200), [0.002, 0.02, 1.0][rng.below(3)])
  var above = List.filled(step * width, u8(0))
  for _ in 0..8 {
    filter = u8(rng.below(5))
    var row = List.filled_by(above.size, i => if i < step and rng.chance(0.2) or rng.chance(noise) {
      u8(rng.below(256))
    } else {
      0
    })

    var expected = copy row
    plain_undo(filter, edit expected, above, step)
    expect undo(filter, edit row, above, step) and row == expected
    above = row
  }
}
