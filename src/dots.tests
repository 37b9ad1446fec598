test "a range is two whole percentages in order" (dots: Dots) {
  expect Dots.read("{dots}") == dots
  expect Dots.read("50-50") == Dots { low: 50, high: 50 }
  for text in ["85-10", "0-101", "10", "10-", "-10", "1-2-3", "1.5-9", "+1-9", "0--0", "1- 9", ""] {
    expect Dots.read(text) is none
  }
}

test "a mesh holds no ink, solid ink, and the tints that round into its range" {
  held = List.filled_by(256, i => u8(i)).filter(own => Dots { low: 10, high: 11 }.holds(own))
  expect held == [0, 25, 26, 27, 28, 29, 255]
  expect any_dots.holds(u8(each(0..256)))
}

test "a coverage goes to the nearest that's held, and the lighter on a tie" (dots: Dots) {
  held = List.filled_by(256, i => u8(i)).filter(own => dots.holds(own))
  for wanted in 0..256 {
    expect dots.nearest(u8(wanted)) == held.min_by(own => (Int(own) - wanted).abs())
  }
}

test "the coverages that are halfway to none and to solid go down" {
  dots = Dots { low: 16, high: 62 }
  expect [u8(20), 21, 207, 208].map(own => dots.nearest(own)) == [0, 40, 159, 255]
}
