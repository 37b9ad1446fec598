import ./picture { Side }

fn artwork(width: Side, height: Side, per_meter: u32) -> Canvas {
  Canvas { width, height, resolution: Resolution { across: per_meter, down: per_meter, unit: 1 } }
}

test "a film is enlarged to 600 dpi or more, with half an inch on each side" {
  expect Sheet.new(artwork(300, 300, 11_811)).canvas == artwork(1200, 1200, 23_622)
  expect Sheet.new(artwork(480, 100, 2835)).canvas == artwork(4968, 1548, 25_515)

  // These are 599.49, 599.52 and 601 dpi.
  expect Sheet.new(artwork(1, 2, 23_602)).canvas == artwork(1200, 1202, 47_204)
  expect Sheet.new(artwork(1, 2, 23_603)).canvas == artwork(601, 602, 23_603)
  expect Sheet.new(artwork(1, 2, 23_661)).canvas == artwork(603, 604, 23_661)
}

test "it needs one physical resolution" {
  expect Sheet.new(Canvas { width: 1, height: 1 }) fails :no_resolution
  expect Sheet.new(artwork(1, 1, each(0, 19))) fails :no_resolution

  dots = Resolution { across: 11_811, down: 11_812, unit: 1 }
  small = Canvas { width: 1, height: 1, resolution: dots }
  expect Sheet.new(small).canvas.resolution == Resolution { across: 23_622, down: 23_624, unit: 1 }
  expect Sheet.new(Canvas {
    ..small,
    resolution: Resolution { ..dots, unit: 0 },
  }) fails :no_resolution

  expect Sheet.new(Canvas { ..small, resolution: Resolution { ..dots, down: 5906 } }) fails :uneven(
    300,
    150,
  )
}

test "it can be 30,000 pixels on a side, and no more" {
  expect Sheet.new(artwork(14_700, 14_700, 11_811)).canvas == artwork(30_000, 30_000, 23_622)
  expect Sheet.new(artwork(29_401, 1, 23_622)) fails :too_large(30_001, 601)
  expect Sheet.new(artwork(1, 29_401, 23_622)) fails :too_large(601, 30_001)
  expect Sheet.new(artwork(Side((1 << 31) - 1), 1, each(20, u32.max_value()))) fails :too_large(
    _, _,
  )
}
